import test_tabs { BrowserTab, css, open_tab }
import ../driving { open_packet, pick_for }

with test_tabs

fn copied_letter(tab: BrowserTab) -> Text {
  tab.click("Copy")
  tab.copied() else panic("nothing was copied")
}

test "the letter appears with the last decision, and accounts for the whole packet" {
  tab = open_packet("Miriam Azoulay")
  tab.click("Decline Salt")
  expect tab.texts(css(".unwritten .title")) == ["Ferry Timetable, 1956"]
  expect tab.count(css(".sheet")) == 0
  tab.click("Accept Ferry Timetable, 1956")
  tab.click("Promise by November 2027")
  tab.click("Accept")
  tab.click("Personal note…")
  tab.type("A paragraph to end the letter", "We argued for a week.")
  tab.click("Save")
  expected = """
    Dear Miriam Azoulay,

    Thank you for sending your work to Mirpeset. It reached us on 17 December 2026.

    We are delighted to accept:
    • “Ferry Timetable, 1956”, to appear by November 2027

    We read with care, but are unable to find a place for:
    • “Salt”
    • “Small Hours”

    As you asked, we have withdrawn:
    • “Wedding Henna”

    We argued for a week.

    With best wishes,
    Dafna Oren
    Mirpeset
    """
  expect copied_letter(tab) == expected
  link = tab.attribute("Email", "href") else ""
  expect link.starts_with("mailto:miriam@example.org?subject=Mirpeset&body=Dear%20Miriam")
}

test "a sent letter keeps its words after a withdrawal, and no second one is owed" {
  tab = open_packet("Almaz Tadesse")
  sent = copied_letter(tab)
  tab.click("Mark as sent to Almaz Tadesse")
  expect tab.is_visible("Sent 1 March 2027")
  tab.click("More for Absorption Center")
  expect not tab.is_visible("Reopen the decision")
  tab.click("The writer withdrew it")
  expect copied_letter(tab) == sent
  tab.click("Letters")
  expect tab.texts(css("h2")) == ["נועם שגיא", "Michael Stern"]

  tab.back()
  tab.click("It wasn't sent")
  expect copied_letter(tab).contains("withdrawn:\n• “Absorption Center”\n• “Teff”")
}

test "reopening a decision takes the letter back" {
  tab = open_packet("Michael Stern")
  pick_for(tab, "Against Nostalgia", "Reopen the decision")
  tab.click("Letters")
  expect tab.texts(css("h2")) == ["Almaz Tadesse", "נועם שגיא"]
}

test "a letter warns of a promise that's already threatened" {
  tab = open_tab("/")
  tab.click(css("#threatened a"))
  tab.click("It wasn't sent")
  expect tab.is_visible(
    "The date that this letter promises for “Snow in Ashdod” is already threatened."
  )
  tab.click("Letters")
  expect tab.count(css(".letter .alert")) == 1
}

test "each letter is in its recipient's language, and the list empties as they're sent" {
  tab = open_tab("/letters")
  expect tab.texts(css(".sheet"))[1].ends_with("בברכה, דפנה אורן מרפסת")
  for name in tab.texts(css("h2")) { tab.click("Mark as sent to {name}") }
  expect tab.is_visible("Nobody is waiting for a letter.")
}

test "a double click doesn't also send the letter that moves into the first one's place" {
  tab = open_tab("/letters")
  place = tab.bounding_box("Mark as sent to Almaz Tadesse")
  tab.double_click("Mark as sent to Almaz Tadesse")
  expect tab.bounding_box("Mark as sent to נועם שגיא").overlaps(place)
  expect tab.texts(css("h2")) == ["נועם שגיא", "Michael Stern"]
}

test "Back doesn't throw away a personal note without asking" {
  tab = open_packet("Michael Stern")
  tab.click("Personal note…")
  tab.type("A paragraph to end the letter", "We argued for a week.")
  tab.back()
  tab.click("Stay")
  tab.click("Save")
  expect tab.has_text(css(".sheet"), "We argued for a week.")
}

test "a note's form closes when another tab reopens a decision" {
  (tab, other) = (open_packet("Michael Stern"), open_packet("Michael Stern"))
  tab.click("Personal note…")
  pick_for(other, "Against Nostalgia", "Reopen the decision")
  expect tab.count(css("dialog")) == 0
  expect tab.texts(css(".unwritten :is(p, .title)")) == [
    "One letter will answer the whole packet. It's waiting for a decision on:",
    "Against Nostalgia",
  ]
}
