import json
import test_tabs { BrowserTab, css, open_tab, wait }
import ./driving { choose_file, on_card, open_packet, pick_for, put_text, saved_text }
import ./rules/fixtures { day }

with test_tabs

test "a change can be undone and redone, and outlasts a reload" {
  tab = open_packet("Miriam Azoulay")
  expect tab.is_disabled("Undo")
  tab.click("Decline Salt")
  tab.click("Undo")
  expect tab.is_visible("Undone: Declined “Salt”.")
  expect on_card(tab, "Salt", "header .badge") == ["Undecided"]
  tab.click("Redo")
  tab.reload()
  expect on_card(tab, "Salt", "header .badge") == ["Declined"]
}

test "two tabs keep each other's work, and neither can undo past it" {
  first = open_packet("Miriam Azoulay")
  second = open_packet("Miriam Azoulay")
  first.click("Decline Salt")
  second.click("Decline Ferry Timetable, 1956")
  for tab in [first, second] {
    expect tab.has_text(css("#tally"), "· 3 declined, 1 withdrawn")
  }

  expect first.is_disabled("Undo")
}

test "Undo in a tab that couldn't save doesn't erase what another has saved since" {
  (tab, other) = (open_packet("Miriam Azoulay"), open_packet("Michael Stern"))
  tab.set_storage_full(true)
  tab.click("Decline Salt")
  tab.set_storage_full(false)
  other.click("Mark as sent to Michael Stern")
  tab.click("Undo")
  other.reload()
  expect other.texts(css(".letter .status")) == ["Sent 1 March 2027"]
}

test "a tab that missed a change doesn't record a letter that leaves a piece out" {
  elsewhere = open_tab("/", browser: "another")
  elsewhere.click("Michael Stern")
  pick_for(elsewhere, "this packet", "Add a piece…")
  elsewhere.type("Title", "For Nostalgia")
  elsewhere.click("Save")
  elsewhere.click("Decline For Nostalgia")

  tab = open_packet("Michael Stern")
  put_text(tab, saved_text(elsewhere), is_heard: false)
  tab.click("Mark as sent to Michael Stern")
  expect tab.texts(css(".sheet"))[0].contains("• “Against Nostalgia” • “For Nostalgia”")
  tab.click("Mark as sent to Michael Stern")
  expect tab.is_visible("Sent 1 March 2027")
}

// Each kind of control that saves the register.
type Act =
  | decline
  | accept
  | send
  | write_note
  | delete
  | delete_answered
  | join
  | pin
  | remove_accepted
  | press
  | restore
  | erase
  | undo
  | redo

// Takes every step of an act but the last, and returns the button that finishes it.
fn lead_up_to(tab: BrowserTab, act: Act) -> Text {
  steps: List<Text> = match act {
    :decline => ["Shira Dagan", "Decline Jellyfish Season"]
    :accept => ["Shira Dagan", "Accept Jellyfish Season", "Accept"]
    :send => ["Letters", "Mark as sent to Michael Stern"]
    :write_note => ["Michael Stern", "Personal note…", "Save"]
    :delete => ["Michael Stern", "More for this packet", "Delete the packet"]
    :delete_answered => [
      "Packets",
      "Avner Kedem",
      "More for this packet",
      "Delete the packet",
      "Yes, delete it",
    ]
    :join => [
      "Issues",
      "Printed",
      "Preserved Lemons",
      "It wasn't sent",
      "More for this packet",
      "Join with another packet…",
      css("dialog input"),
      "Join",
    ]
    :pin => ["Issues", "Pin Late Figs to an issue", "No. 47, May 2028", "Pin"]
    :remove_accepted => [
      "Almaz Tadesse",
      "More for Absorption Center",
      "Remove from the packet",
      "Yes, remove it",
    ]
    :press => ["Issues", "Send to press…", "Send to press"]
    :restore => ["Settings", "Restore"]
    :erase => ["Settings", "Start an empty register…", "Erase and start"]
    :undo => ["Shira Dagan", "Decline Jellyfish Season", "Undo"]
    :redo => ["Shira Dagan", "Decline Jellyfish Season", "Undo", "Redo"]
  }

  for step in steps[..steps.size - 1] { tab.click(step) }

  if act == :write_note { tab.type("A paragraph to end the letter", "Do send more.") }
  if act == :restore { choose_file(tab, json.encode(Register())) }
  steps[steps.size - 1]
}

test "only the register that the editor was shown is ever changed" {
  tab = open_tab("/")
  last_step = lead_up_to(tab, each(Act.all))
  unseen = json.encode(Register { ..sample.magazine(day("2027-03-01")), readers: ["Amos"] })
  is_behind = each(false, true)
  if is_behind { put_text(tab, unseen, is_heard: false) }
  before = saved_text(tab)
  tab.click(last_step)
  expect (saved_text(tab) == before) == is_behind
}

test "no control saves over a register that can't be read, whether or not the tab has heard" {
  tab = open_tab("/")
  last_step = lead_up_to(tab, each(Act.all))
  sound = json.encode(sample.magazine(day("2027-03-01")))
  damaged = each(sound.first_bytes(5000), sound.replace(`"fiction",`, `"drama",`))
  put_text(tab, damaged, is_heard: each(true, false))
  if tab.is_enabled(last_step) { tab.click(last_step) }
  expect saved_text(tab) == damaged
}

test "a tab that's left open follows the date" {
  tab = open_tab("/")
  wait(16h)
  expect tab.has_text(css("#backlog"), "2 March 2027")
}

test "the sample can still be changed once its dates have moved on" {
  tab = open_packet("Shira Dagan")
  wait(16h)
  tab.click("Decline Jellyfish Season")
  expect on_card(tab, "Jellyfish Season", "header .badge") == ["Declined"]
  tab.click("Undo")
  expect on_card(tab, "Jellyfish Season", "header .badge") == ["Undecided"]
}
