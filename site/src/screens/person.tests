import test_tabs { css, open_tab }
import ../driving { open_packet, pick_for }

with test_tabs

test "the register counts what each person wrote or translated" {
  tab = open_tab("/people")
  rows = tab.texts(css("tbody tr"))
  expect rows.has("Eli Navon Translator 3 1 0") and rows.has("Miriam Azoulay Writer 5 0 1")
  tab.click("Yonatan Peled")
  expect tab.texts(css("#works .placement"))
    == ["Ran in November 2026", "Projected for No. 44, August 2027"]
}

test "a change of language rewrites the letter that's owed" {
  tab = open_packet("Michael Stern")
  tab.click(css("h1 a"))
  tab.click("Change details…")
  tab.type("Name", "hila carmi")
  tab.click("Save")
  expect tab.is_visible("Someone else in the register has that name.")
  tab.type("Name", "מיכאל שטרן")
  tab.type("Language of letters", "Hebrew")
  tab.click("Save")
  tab.back()
  expect tab.has_text(css(".sheet"), "שלום מיכאל שטרן,")
}

test "a name that was entered by mistake can be removed, and a self-translation counts once" {
  tab = open_packet("Michael Stern")
  for translator in ["Micheal Stern", "Michael Stern"] {
    pick_for(tab, "Against Nostalgia", "Correct the details…")
    tab.type("Translator", translator)
    tab.click("Save")
  }

  tab.click("People")
  tab.click("Micheal Stern")
  tab.click("Remove")
  expect tab.texts(css("tbody tr")).filter(row => row.contains("Stern"))
    == ["Michael Stern Writer and translator 1 0 0"]
}
