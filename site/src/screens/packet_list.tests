import test_tabs { css, open_tab, wait }

test "packets are listed newest first, and can be found by a title" with test_tabs {
  tab = open_tab("/packets")
  expect tab.count(css(".row-link")) == 19
  expect tab.texts(css(".row-link"))[..2] == ["Karim Mansour", "Shira Dagan"]
  tab.type(css("input[type=search]"), "nostalgia")
  wait(1s)
  expect tab.texts(css("tbody td"))
    == ["Michael Stern", "Against Nostalgia 1 declined", "13 January 2027", "Letter owed"]
}
