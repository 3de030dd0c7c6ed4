import test_tabs { css }
import ../driving { on_card, open_packet, pick_for }

with test_tabs

test "a corrected length changes the projection" {
  tab = open_packet("Almaz Tadesse")
  pick_for(tab, "Absorption Center", "Correct the details…")
  tab.type("Pages", "9")
  tab.click("Save")
  expect on_card(tab, "Absorption Center", ".placement") == ["Too long for any planned issue"]
}

test "a forgotten piece holds the letter back, until it's removed again" {
  tab = open_packet("Michael Stern")
  pick_for(tab, "this packet", "Add a piece…")
  tab.type("Title", "Against Nostalgia")
  tab.click("Save")
  expect tab.has_text(css(".toast"), "Give each piece its own title")
  tab.type("Title", "For Nostalgia")
  tab.click("Save")
  expect tab.texts(css(".unwritten .title")) == ["For Nostalgia"]
  pick_for(tab, "For Nostalgia", "Remove from the packet")
  expect tab.count(css(".sheet")) == 1
}

test "a packet can be readdressed, deleted and brought back" {
  tab = open_packet("Michael Stern")
  pick_for(tab, "this packet", "Correct the sender or date…")
  tab.type("From", "Michal Stern")
  tab.type("Received on", "2027-01-02")
  tab.click("Save")
  expect tab.has_text(css(".sheet"), "Dear Michal Stern,")
  pick_for(tab, "this packet", "Delete the packet")
  expect tab.count(css(".row-link")) == 18
  tab.click("Undo")
  expect tab.is_visible("2 January 2027")
}

test "a form that was left open doesn't turn a translation back into original work" {
  poem = "Absorption Center"
  (tab, other) = (open_packet("Almaz Tadesse"), open_packet("Almaz Tadesse"))
  for it in [tab, other] { pick_for(it, poem, "Correct the details…") }

  other.type("Translator", "Maya Tal")
  other.click("Save")
  tab.type("Pages", "1")
  tab.press("enter")
  expect on_card(other, poem, ".placement") == ["Held for permission"]
  expect tab.has_text(css("dialog .alert"), "Another tab has changed this")
}
