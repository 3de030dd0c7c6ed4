// A test's clock starts on 1 March 2027. So in every screen's tests, the sample's issues run from
// No. 43 in May 2027 to No. 47 in May 2028.
import test_tabs { css, open_tab }

with test_tabs

test "the wait for each genre is that of the first issue with room" {
  tab = open_tab("/")
  expect tab.texts(css("#backlog"))
    == ["1 March 2027 · 16 accepted pieces waiting, 103 pages in all"]
  expect tab.texts(css(".wait")) == ["8 months", "14 months", "5 months", "2 months"]
  expect tab.texts(css(".genre-poetry .issue"))
    == ["8 of 8", "7 of 8", "4 of 8 · fits here", "0 of 8", "0 of 8"]
  expect tab.texts(css(".genre-fiction .issue"))
    == ["14 of 18", "12 of 18", "16 of 18", "11 of 18", "0 of 18 · fits here"]
  expect (tab.attribute(css(".genre-poetry .landing .used"), "style") else "").contains("50%")
  expect (tab.attribute(css(".genre-poetry .new"), "style") else "").contains("25%")
}

test "the trays list what needs the editor, oldest first" {
  tab = open_tab("/")
  expect tab.texts(css("#owed li")) == [
    "Almaz Tadesse 2 accepted, 1 declined, 1 withdrawn 88 days",
    "נועם שגיא 1 accepted, 1 declined 61 days",
    "Michael Stern 1 declined 47 days",
  ]
  expect tab.texts(css("#reading a"))
    == ["Miriam Azoulay", "Eli Navon", "Shira Dagan", "Karim Mansour"]
  expect tab.texts(css("#threatened li"))
    == ["Snow in Ashdod Promised by August 2027 Held for permission"]
  expect tab.texts(css("#permissions li")) == ["Snow in Ashdod Vera Lisitskaya, tr. Lev Gurvich"]
}
