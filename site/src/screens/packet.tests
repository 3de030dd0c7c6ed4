import test_tabs { css, open_tab }
import ../driving { on_card, open_packet, pick_for }

with test_tabs

test "one poem is withdrawn while another is argued over, and no letter is owed until both are settled" {
  tab = open_packet("Miriam Azoulay")
  pick_for(tab, "Ferry Timetable, 1956", "The writer withdrew it")
  expect tab.texts(css("#tally"))
    == ["Received 17 December 2026 · 2 withdrawn, 1 undecided, 1 declined"]
  tab.click("Desk")
  expect not tab.has_text(css("#owed"), "Miriam Azoulay")

  tab.back()
  tab.click("Decline Salt")
  tab.click("Desk")
  expect tab.has_text(css("#owed"), "Miriam Azoulay")
}

test "withdrawing an accepted poem frees its pages" {
  tab = open_packet("Almaz Tadesse")
  expect on_card(tab, "Absorption Center", ".placement") == ["Projected for No. 44, August 2027"]
  pick_for(tab, "Absorption Center", "The writer withdrew it")
  tab.click("Desk")
  expect tab.texts(css(".genre-poetry .wait")) == ["5 months"]
}

test "a packet that isn't there says so" {
  expect open_tab("/packets/9999").is_visible("There's no such packet")
}
