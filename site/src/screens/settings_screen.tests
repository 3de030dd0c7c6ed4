import test_tabs { css, open_tab }

with test_tabs

test "a longer gap moves a writer's poems later, and Undo puts the form back" {
  tab = open_tab("/settings")
  tab.type("Issues to sit out afterward", "3")
  tab.click("Save")
  tab.click("Issues")
  expect tab.texts(css("#limit"))
    == ["A writer has at most 3 pieces in an issue, and then sits out 3 issues."]
  expect tab.texts(css("#issue-46 .genre-poetry .title"))
    == ["Late Figs", "Psalm for a Water Heater"]
  tab.back()
  tab.click("Undo")
  expect tab.value("Issues to sit out afterward") == "2"
}

test "a new editor signs the letters, and a new reader gets a verdict" {
  tab = open_tab("/settings")
  tab.type("Editor", "Noa Bar")
  tab.type("Editor in Hebrew", "")
  tab.type("Readers", "Amos")
  tab.press("enter")
  tab.click("Save")
  tab.click("Letters")
  expect tab.texts(css(".sheet")).count(letter => letter.contains("Noa Bar")) == 3
  tab.click("Desk")
  tab.click("Shira Dagan")
  tab.click("Verdicts on Jellyfish Season")
  expect tab.is_visible("Amos's verdict")
}

test "the issues are numbered from the first on record" {
  tab = open_tab("/settings")
  tab.type("Number of the first issue on record", "7")
  tab.click("Save")
  tab.click("Issues")
  expect tab.texts(css("#issue-9 .month")) == ["May 2027"]
}

test "what's been typed stays when another tab saves the settings" {
  (tab, other) = (open_tab("/settings"), open_tab("/settings"))
  tab.type("Editor", "Noa Bar")
  other.type("Name", "Gag")
  other.click("Save")
  expect tab.value("Editor") == "Noa Bar"

  tab.click("start over")
  tab.type("Editor", "Noa Bar")
  tab.click("Save")
  expect (other.value("Name"), other.value("Editor")) == ("Gag", "Noa Bar")
}
