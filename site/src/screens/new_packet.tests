import test_tabs { css, open_tab, role, wait }
import ../driving { log_and_weigh, on_card }

with test_tabs

test "a translator's packet is logged, and answered in their language" {
  tab = open_tab("/packets/new")
  tab.type("Writer", "Olga Lind")
  tab.type("Translator", "Maya Tal")
  tab.type("Language of letters", "Hebrew")
  tab.type("Title 1", "Birches")
  tab.type("Title 2", "A mistake")
  tab.type("Title 3", "The Dacha")
  tab.type("Genre 3", "Fiction")
  tab.type("Pages 3", "9")
  tab.type("Title 2", "")
  tab.click("Log 2 pieces")
  expect tab.texts(css("h1")) == ["From Maya Tal"]
  expect on_card(tab, "The Dacha", "header small") == ["9-page story by Olga Lind, tr. Maya Tal"]
  tab.click("Decline Birches")
  tab.click("Decline The Dacha")
  expect tab.has_text(css(".sheet"), "שלום Maya Tal,")
}

test "a known writer is suggested, and their last appearance counts" {
  tab = open_tab("/packets/new")
  tab.type("Writer", "weis")
  tab.click("Daniel Weisz")
  tab.type("Title 1", "Three Debuts")
  tab.type("Genre 1", "Reviews")
  tab.click("Log 1 piece")
  tab.click("Accept Three Debuts")
  expect tab.texts(css("#likely strong")) == ["No. 45, November 2027"]
}

test "a known writer's last appearance counts when their name is pasted with a direction mark" {
  tab = open_tab("/packets/new")
  tab.type("Writer", "Daniel Weisz\u{200f}")
  tab.type("Title 1", "Three Debuts")
  tab.type("Genre 1", "Reviews")
  tab.click("Log 1 piece")
  tab.click("Accept Three Debuts")
  expect tab.texts(css("#likely strong")) == ["No. 45, November 2027"]
}

test "a known writer sits out her issues when her hyphen comes as a dash or a space" {
  (tab, name) = (open_tab("/packets/new"), each("Tamar Ben–Horin", "Tamar Ben Horin"))
  tab.type("Writer", name)
  expect tab.is_visible("Already in the register")
  expect tab.texts(role(:option, "Tamar Ben-Horin")) == ["Tamar Ben-Horin"]
  tab.type("Title 1", "On Renting")
  tab.type("Genre 1", "Essays")
  tab.type("Pages 1", "6")
  tab.click("Log 1 piece")
  tab.click("Accept On Renting")
  expect tab.texts(css("#likely strong")) == ["No. 46, February 2028"]
  tab.visit("/people")
  expect tab.texts(css(".row-link")).filter(it => it.contains("Tamar")) == ["Tamar Ben-Horin"]
}

test "a name with vowel points is known, and one with a letter fewer is new" {
  tab = open_tab("/packets/new")
  tab.type("Writer", "נוֹעַם שַׂגִּיא")
  expect tab.is_visible("Already in the register")
  tab.type("Writer", "נעם שגיא")
  expect tab.is_visible("New to the register")
}

test "a writer sits out his issues when a geresh is typed for each apostrophe" {
  tab = open_tab("/")
  log_and_weigh(tab, "First Notice", "ג'ורג' חדאד", "Reviews", 3)
  tab.click("Promise by May 2027")
  tab.click("Accept")
  log_and_weigh(tab, "Second Notice", "ג׳ורג׳ חדאד", "Reviews", 3)
  expect tab.texts(css("#likely strong")) == ["No. 46, February 2028"]
}

test "a writer sits out their issues, with or without a space between their initials" {
  (first, again) = each(("S. Y. Levin", "S.Y. Levin"), ("א. ב. לוי", "א.ב. לוי"))
  tab = open_tab("/")
  log_and_weigh(tab, "First Notice", first, "Reviews", 3)
  tab.click("Promise by May 2027")
  tab.click("Accept")
  log_and_weigh(tab, "Second Notice", again, "Reviews", 3)
  tab.click("Accept")
  expect on_card(tab, "Second Notice", ".placement") == ["Projected for No. 46, February 2028"]

  tab.visit("/people")
  tab.type(css("input[type=search]"), first.cut_last(' ').1 else first)
  wait(1s)
  expect tab.texts(css(".row-link")) == [first]
  tab.visit("/packets/new")
  tab.type("Writer", again)
  expect tab.is_visible("Already in the register") and tab.texts(role(:option, first)) == [first]
}

test "a space between two letters, or a hyphen there, still makes another person" {
  (name, other) = each(("Ruth Al Magor", "Ruth Almagor"), ("Tamar BenHorin", "Tamar Ben-Horin"))
  tab = open_tab("/packets/new")
  tab.type("Writer", other)
  expect tab.is_visible("Already in the register")
  tab.type("Writer", name)
  expect tab.is_visible("New to the register")
}

test "a packet can't have one title with and without a space after its period" {
  tab = open_tab("/packets/new")
  tab.type("Writer", "Olga Lind")
  tab.type("Title 1", "Poem No. 1")
  tab.type("Title 2", "Poem No.1")
  tab.click("Log 2 pieces")
  expect tab.has_text(css(".toast"), "Give each piece its own title") and tab.is_disabled("Undo")
}

test "a direction mark that's left in an emptied field is neither a translator nor a title" {
  tab = open_tab("/packets/new")
  tab.type("Writer", "Olga Lind")
  tab.type("Translator", "\u{200f}")
  tab.type("Title 1", "Birches")
  tab.type("Title 2", "\u{200f}")
  tab.click("Log 1 piece")
  expect tab.texts(css("h1")) == ["From Olga Lind"]
  expect on_card(tab, "Birches", "header small") == ["1-page poem by Olga Lind"]
}

test "a form with a mistake logs nothing, and keeps what was typed" {
  tab = open_tab("/packets/new")
  tab.type("Title 1", "Untitled")
  expect tab.is_disabled("Log 1 piece")
  tab.type("Writer", "Olga Lind")
  for pages in ["", "0", "two"] {
    tab.type("Pages 1", pages)
    tab.click("Log 1 piece")
  }

  tab.type("Pages 1", "1")
  tab.type("Title 2", "untitled")
  tab.click("Log 2 pieces")
  expect tab.has_text(css(".toast"), "Give each piece its own title")
  expect tab.is_disabled("Undo") and tab.is_visible("New to the register")
}

test "a half-filled form isn't left by accident" {
  tab = open_tab("/packets/new")
  tab.type("Title 1", "Birches")
  tab.click("Desk")
  tab.click("Stay")
  expect tab.value("Title 1") == "Birches"
  tab.click("Desk")
  tab.click("Leave")
  expect tab.is_visible("The desk")
}

test "a poet who sends a translation gets the letter, at the address on record" {
  tab = open_tab("/packets/new")
  tab.type("Writer", "Samira Haddad")
  tab.type("Translator", "Maya Tal")
  tab.click("The letter goes to the translator")
  tab.type("Title 1", "Thyme")
  tab.click("Log 1 piece")
  tab.click(css("h1 a"))
  expect tab.is_visible("samira@example.org · Letters in English")
}
