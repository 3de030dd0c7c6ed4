import test_tabs { css, open_tab }
import ../driving { on_card, open_packet, pick_for }

with test_tabs

test "one poem is withdrawn while another is argued over, and no letter is owed until both are settled" {
  tab = open_packet("Miriam Azoulay")
  pick_for(tab, "Ferry Timetable, 1956", "The writer withdrew it")
  expect tab.texts(css("#tally"))
    == ["Received 17 December 2026 · 2 withdrawn, 1 undecided, 1 declined"]
  tab.click("Desk")
  expect not tab.has_text(css("#owed"), "Miriam Azoulay")

  tab.back()
  tab.click("Decline Salt")
  tab.click("Desk")
  expect tab.has_text(css("#owed"), "Miriam Azoulay")
}

test "withdrawing an accepted poem frees its pages" {
  tab = open_packet("Almaz Tadesse")
  expect on_card(tab, "Absorption Center", ".placement") == ["Projected for No. 44, August 2027"]
  pick_for(tab, "Absorption Center", "The writer withdrew it")
  tab.click("Desk")
  expect tab.texts(css(".genre-poetry .wait")) == ["5 months"]
}

test "a packet that isn't there says so" {
  expect open_tab("/packets/9999").is_visible("There's no such packet")
}

test "readers can change their minds, and a comment isn't lost for want of a verdict" {
  tab = open_packet("Miriam Azoulay")
  expect on_card(tab, "Salt", ".opinion") == ["Readers split"]
  tab.click("Verdicts on Salt")
  tab.type("Yoav's verdict", "Not read")
  expect tab.is_disabled("Save") and tab.is_visible("Yoav's comment needs a verdict.")
  tab.type("Yoav's verdict", "Yes")
  tab.type("Yoav's comment", "Persuaded.")
  tab.type("Dafna's verdict", "Not read")
  tab.click("Save")
  expect on_card(tab, "Salt", ".verdicts li")
    == ["Yes Yoav Persuaded.", "Yes Nasreen The last stanza is the whole point."]
  expect on_card(tab, "Salt", ".opinion") == ["Readers in favor"]
}

test "a translation is projected only while its permission is on record" {
  snow = "Snow in Ashdod"
  tab = open_tab("/")
  tab.click(css("#permissions a"))
  held: List<Text> = ["Held for permission, but promised by August 2027"]
  expect on_card(tab, snow, ".placement") == held

  tab.click("Record permission for {snow}")
  expect tab.is_disabled("Save")
  tab.type("Granted by", "her estate")
  tab.type("Granted on", "2027-03-02")
  tab.click("Save")
  expect tab.is_visible(css("dialog"))
  tab.type("Granted on", "2027-02-20")
  tab.click("Save")
  expect on_card(tab, snow, ".permission") == ["Permission from her estate, 20 February 2027"]
  expect on_card(tab, snow, ".placement")
    == ["Projected for No. 44, August 2027 · promised by August 2027"]

  pick_for(tab, snow, "Remove the permission")
  expect on_card(tab, snow, ".placement") == held
}
