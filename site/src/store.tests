import test_tabs { css, open_tab, wait }
import ./driving { on_card, open_packet, pick_for, saved_text }

with test_tabs

test "a change can be undone and redone, and outlasts a reload" {
  tab = open_packet("Miriam Azoulay")
  expect tab.is_disabled("Undo")
  tab.click("Decline Salt")
  tab.click("Undo")
  expect tab.is_visible("Undone: Declined “Salt”.")
  expect on_card(tab, "Salt", "header .badge") == ["Undecided"]
  tab.click("Redo")
  tab.reload()
  expect on_card(tab, "Salt", "header .badge") == ["Declined"]
}

test "two tabs keep each other's work, and neither can undo past it" {
  first = open_packet("Miriam Azoulay")
  second = open_packet("Miriam Azoulay")
  first.click("Decline Salt")
  second.click("Decline Ferry Timetable, 1956")
  for tab in [first, second] {
    expect tab.has_text(css("#tally"), "· 3 declined, 1 withdrawn")
  }

  expect first.is_disabled("Undo")
}

test "Undo in a tab that couldn't save doesn't erase what another has saved since" {
  (tab, other) = (open_packet("Miriam Azoulay"), open_packet("Michael Stern"))
  tab.set_storage_full(true)
  tab.click("Decline Salt")
  tab.set_storage_full(false)
  other.click("Mark as sent to Michael Stern")
  tab.click("Undo")
  other.reload()
  expect other.texts(css(".letter .status")) == ["Sent 1 March 2027"]
}

test "a tab that missed a change doesn't record a letter that leaves a piece out" {
  elsewhere = open_tab("/", browser: "another")
  elsewhere.click("Michael Stern")
  pick_for(elsewhere, "this packet", "Add a piece…")
  elsewhere.type("Title", "For Nostalgia")
  elsewhere.click("Save")
  elsewhere.click("Decline For Nostalgia")

  tab = open_packet("Michael Stern")
  tab.store(:unsent, "register", saved_text(elsewhere), is_heard: false)
  tab.click("Mark as sent to Michael Stern")
  expect tab.has_text(css(".sheet"), "• “Against Nostalgia” • “For Nostalgia”")
  tab.click("Mark as sent to Michael Stern")
  expect tab.is_visible("Sent 1 March 2027")
}

test "a tab that's left open follows the date" {
  tab = open_tab("/")
  wait(16h)
  expect tab.has_text(css("#backlog"), "2 March 2027")
}
