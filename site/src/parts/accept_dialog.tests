import test_tabs { css }
import ../driving { on_card, open_packet, pick_for }

with test_tabs

const ferry = "Ferry Timetable, 1956"

test "each choice says what it would cost" {
  tab = open_packet("Miriam Azoulay")
  tab.click("Accept {ferry}")

  // She was in No. 41, so she sits out No. 43. No. 44 has one page free, and No. 45 has four.
  expect tab.texts(css("#likely")) == ["No. 45, November 2027 A wait of 8 months"]
  free = "Moves nothing else"
  expect tab.texts(css(".choice small"))
    == [free, "Can't be kept", "Moves 1 piece", free, free, free]

  tab.click("Promise by May 2027")
  expect tab.texts(css("#likely"))
    == ["No. 44, August 2027 A wait of 5 months, which is later than promised"]
  expect tab.is_visible("Accept anyway")
  tab.click("Promise by August 2027")

  // The displaced poem's writer stays in No. 44 with another, and so sits out the next two.
  expect tab.texts(css("#moves li"))
    == ["Absorption Center Almaz Tadesse No. 44, August 2027 → No. 47, May 2028"]
  expect tab.texts(css("#standing")) == ["Already threatened: “Snow in Ashdod”"]
  tab.click("Accept")
  expect on_card(tab, ferry, ".placement")
    == ["Projected for No. 44, August 2027 · promised by August 2027"]
}

test "a threatened promise is named before accepting, and is on the desk afterward" {
  tab = open_packet("Shira Dagan")
  tab.click("Accept Jellyfish Season")
  expect tab.texts(css(".choice"))[1] == "Promise by May 2027 Threatens 1 promise"
  tab.click("Promise by May 2027")
  expect tab.texts(css("#threats .title")) == ["The Locksmith's Widow"]
  expect tab.texts(css("#threats small"))
    == ["Avner Kedem · promised by May 2027", "No. 43, May 2027 → No. 44, August 2027"]
  tab.click("Accept anyway")
  expect tab.is_visible("The date promised for “The Locksmith's Widow” is now threatened.")
  tab.click("Desk")
  expect tab.texts(css("#threatened a")) == ["The Locksmith's Widow", "Snow in Ashdod"]

  tab.click("The Locksmith's Widow")
  pick_for(tab, "The Locksmith's Widow", "Change the promise…")
  tab.click("Promise by August 2027")
  tab.click("Save")
  tab.click("Desk")
  expect tab.texts(css("#threatened a")) == ["Snow in Ashdod"]
}

test "a translation is accepted but held, as the dialog warns" {
  tab = open_packet("Eli Navon")
  tab.click("Accept Geese")
  expect tab.has_text(css("dialog .alert"), "until its permission is recorded")
  tab.click("Accept")
  expect on_card(tab, "Geese", ".placement") == ["Held for permission"]
}

test "looking at the choices, or saving the same terms, changes nothing" {
  tab = open_packet("Almaz Tadesse")
  pick_for(tab, "Grandmother Counts in Amharic", "Change the promise…")
  tab.click("Promise by May 2027")
  tab.press("escape")
  pick_for(tab, "Grandmother Counts in Amharic", "Change the promise…")
  expect tab.is_checked("Promise no date")
  tab.click("Save")
  expect tab.is_disabled("Undo")
}

test "a poem that's withdrawn while the dialog is open isn't accepted" {
  (tab, other) = (open_packet("Miriam Azoulay"), open_packet("Miriam Azoulay"))
  tab.click("Accept Salt")
  pick_for(other, "Salt", "The writer withdrew it")
  tab.click("Accept")
  expect tab.is_visible("That piece's status has changed, so this no longer applies.")
  expect on_card(tab, "Salt", "header .badge") == ["Withdrawn"]
}

test "the forecast follows a limit that the editor has changed" {
  tab = open_packet("Miriam Azoulay")
  tab.click("Settings")
  tab.type("Issues to sit out afterward", "4")
  tab.click("Save")
  tab.back()
  tab.click("Accept {ferry}")

  // She was in No. 41, so now she sits out Nos. 42 to 45.
  expect tab.texts(css("#likely")) == ["No. 46, February 2028 A wait of 11 months"]
  tab.click("Accept")
  expect on_card(tab, ferry, ".placement") == ["Projected for No. 46, February 2028"]
}
