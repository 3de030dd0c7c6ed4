import test_tabs { css, open_tab, wait }
import ./driving { on_card, open_packet }

with test_tabs

test "a change can be undone and redone, and outlasts a reload" {
  tab = open_packet("Miriam Azoulay")
  expect tab.is_disabled("Undo")
  tab.click("Decline Salt")
  tab.click("Undo")
  expect tab.is_visible("Undone: Declined “Salt”.")
  expect on_card(tab, "Salt", "header .badge") == ["Undecided"]
  tab.click("Redo")
  tab.reload()
  expect on_card(tab, "Salt", "header .badge") == ["Declined"]
}

test "two tabs keep each other's work, and neither can undo past it" {
  first = open_packet("Miriam Azoulay")
  second = open_packet("Miriam Azoulay")
  first.click("Decline Salt")
  second.click("Decline Ferry Timetable, 1956")
  for tab in [first, second] {
    expect tab.has_text(css("#tally"), "· 3 declined, 1 withdrawn")
  }

  expect first.is_disabled("Undo")
}

test "a tab that's left open follows the date" {
  tab = open_tab("/")
  wait(16h)
  expect tab.has_text(css("#backlog"), "2 March 2027")
}
