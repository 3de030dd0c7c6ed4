import test_tabs { BrowserTab, css, open_tab }
import ../driving {
  asks_again, choose_file, choose_issue, on_card, open_packet, pick_for, put_text, readdress,
  saved_text, while_frozen,
}

with test_tabs

const offer = "Join with another packet…"

// Logs a packet of one piece, which then opens.
fn log(tab: BrowserTab, title: Str, writer: Str, received_on: Str, genre: Str = "Poetry") {
  tab.visit("/packets/new")
  tab.type("Writer", writer)
  tab.type("Received on", received_on)
  tab.type("Title 1", title)
  tab.type("Genre 1", genre)
  tab.click("Log 1 piece")
}

fn choose(tab: BrowserTab, title: Str) {
  pick_for(tab, "this packet", offer)
  tab.click(css("dialog label bdi", text: title))
}

fn join_with(tab: BrowserTab, title: Str) {
  choose(tab, title)
  tab.click("Join")
}

fn titles(tab: BrowserTab) -> List<Text> { tab.texts(css("article h2")) }
fn listed(tab: BrowserTab) -> List<Text> { tab.texts(css("dialog label")) }

test "a late poem joins its packet, from either of the two, and one letter answers them all" {
  tab = open_packet("Almaz Tadesse")
  older = tab.address()
  log(tab, "Injera", "Almaz Tadesse", "2026-12-10")
  if each(true, false) {
    join_with(tab, "Teff")
  } else {
    tab.visit(older)
    join_with(tab, "Injera")
  }

  expect tab.address() == older and tab.count(css("dialog")) == 0
  expect tab.has_text(css("#tally"), "Received 3 December 2026")
  expect titles(tab) == [
    "Grandmother Counts in Amharic",
    "Absorption Center",
    "Bus Station Sonnet",
    "Teff",
    "Injera",
  ]
  tab.click("Packets")
  expect tab.count(css("tbody tr")) == 19
  tab.click("Desk")
  expect tab.texts(css("#owed .count, #reading .count")) == ["2", "5"]

  tab.click("Almaz Tadesse")
  tab.click("Decline Injera")
  expect tab.texts(css(".sheet")) == [
    "Dear Almaz Tadesse, Thank you for sending your work to Mirpeset. "
      + "It reached us on 3 December 2026. We are delighted to accept: "
      + "• “Grandmother Counts in Amharic” • “Absorption Center” "
      + "We read with care, but are unable to find a place for: • “Bus Station Sonnet” • “Injera” "
      + "As you asked, we have withdrawn: • “Teff” With best wishes, Dafna Oren Mirpeset",
  ]
  tab.click("Letters")
  expect tab.count(css(".sheet")) == 3
}

fn write_note(tab: BrowserTab, note: Str) {
  tab.click("Personal note…")
  tab.type("A paragraph to end the letter", note)
  tab.click("Save")
}

test "a packet that was logged later but received earlier comes first, and so does its note" {
  tab = open_packet("Michael Stern")
  nostalgia = tab.address()
  write_note(tab, "Do try us again.")
  log(tab, "On Balconies", "Michael Stern", "2027-01-02", genre: "Essays")
  tab.click("Decline On Balconies")
  has_both = each(true, false)
  if has_both { write_note(tab, "We liked the opening.") }
  tab.click("Letters")
  expect tab.count(css(".sheet")) == 4

  tab.visit(nostalgia)
  join_with(tab, "On Balconies")
  tab.click("Copy")
  notes = if has_both { "We liked the opening.\n\nDo try us again." } else { "Do try us again." }
  expect tab.copied()
    == "Dear Michael Stern,\n\nThank you for sending your work to Mirpeset. "
      + "It reached us on 2 January 2027.\n\nWe read with care, but are unable to find a place for:"
      + "\n• “On Balconies”\n• “Against Nostalgia”\n\n{notes}\n\n"
      + "With best wishes,\nDafna Oren\nMirpeset"
  tab.click("Letters")
  expect tab.count(css(".sheet")) == 3
}

test "only the sender's other packets are offered, earliest first, and are joined one at a time" {
  tab = open_packet("Shira Dagan")
  tab.click("More for this packet")
  expect tab.is_visible("Delete the packet") and not tab.is_visible(offer)
  log(tab, "Low Tide", "Shira Dagan", "2027-02-07")
  low_tide = tab.address()
  log(tab, "Breakwater", "Shira Dagan", "2027-02-01")
  tab.visit(low_tide)

  before = saved_text(tab)
  pick_for(tab, "this packet", offer)
  expect listed(tab)
    == ["Received 1 February 2027 Breakwater", "Received 7 February 2027 Jellyfish Season"]
  expect tab.is_disabled("Join")
  tab.click(css("dialog label bdi", text: "Breakwater"))
  tab.click("Cancel")
  expect saved_text(tab) == before

  join_with(tab, "Jellyfish Season")
  expect titles(tab) == ["Jellyfish Season", "Low Tide"]
  expect on_card(tab, "Jellyfish Season", ".verdicts li")
    == ["Maybe Nasreen It starts on page two."]
  join_with(tab, "Breakwater")
  expect tab.has_text(css("#tally"), "Received 1 February 2027")
  expect titles(tab) == ["Breakwater", "Jellyfish Season", "Low Tide"]
}

test "a packet whose letter has gone is listed, but can't be joined from either side" {
  tab = open_packet("Miriam Azoulay")
  pick_for(tab, "this packet", offer)
  expect listed(tab) == [
    "Received 14 February 2026 Preserved Lemons Its letter has been sent, so it can't be joined.",
  ]
  expect tab.is_disabled(css("dialog input")) and tab.is_disabled("Join")

  tab.visit("/issues?show=printed")
  tab.click("Preserved Lemons")
  pick_for(tab, "this packet", offer)
  expect tab.is_visible("This packet's letter has been sent, so it can't be joined.")
  expect tab.is_disabled(css("dialog input")) and tab.is_disabled("Join")
}

test "a title that both packets have is named, and they can be joined once it's corrected" {
  tab = open_tab("/")
  log(tab, "teff", "Almaz Tadesse", "2026-12-10")
  pick_for(tab, "this packet", offer)
  expect tab.has_text(css("dialog small"), "Both packets have “Teff”.")
  expect tab.is_disabled(css("dialog input"))
  tab.click("Cancel")

  pick_for(tab, "teff", "Correct the details…")
  tab.type("Title", "Teff, revised")
  tab.click("Save")
  join_with(tab, "Teff")
  expect titles(tab)[3..] == ["Teff", "Teff, revised"]
}

// The planned issues and the queue, as their screens show them.
fn plans(tab: BrowserTab) -> List<Text> {
  tab.click("Issues")
  issues = tab.texts(css(".issue"))
  tab.click("Queue")
  issues + tab.texts(css(".queued"))
}

test "each piece keeps all that it had, and the join is undone, redone and backed up whole" {
  (essay, poem) = ("Street Signs of Wadi Nisnas", "The Fig Tree")
  tab = open_packet("Karim Mansour")
  for step in ["Accept {essay}", "Accept", "More for {essay}", "Pin to an issue…"] {
    tab.click(step)
  }

  choose_issue(tab, 46)
  tab.click("Pin")
  tab.visit("/packets/new")
  tab.type("Writer", "Salma Khoury")
  tab.type("Translator", "Karim Mansour")
  tab.type("Title 1", poem)
  tab.type("Pages 1", "2")
  tab.click("Log 1 piece")
  tab.click("Verdicts on {poem}")
  tab.type("Yoav's verdict", "Yes")
  tab.click("Save")
  tab.click("Record permission for {poem}")
  tab.type("Granted by", "Salma Khoury")
  tab.click("Save")
  for step in ["Accept {poem}", "Promise by November 2027", "Accept"] { tab.click(step) }

  (planned, apart) = (plans(tab), saved_text(tab))
  tab.click("Planned")
  tab.click(poem)
  join_with(tab, essay)
  expect on_card(tab, essay, ":is(.pin, .placement)")
    == ["Pinned to No. 46", "Projected for No. 46, February 2028"]
  expect on_card(tab, poem, ":is(header small, .verdicts li, .placement, .permission)") == [
    "2-page poem by Salma Khoury, tr. Karim Mansour",
    "Yes Yoav",
    "Projected for No. 45, November 2027 · promised by November 2027",
    "Permission from Salma Khoury, 1 March 2027",
  ]
  expect plans(tab) == planned and planned.size > 5

  joined = saved_text(tab)
  tab.click("Undo")
  expect saved_text(tab) == apart
  tab.click("Redo")
  tab.reload()
  expect saved_text(tab) == joined

  elsewhere = open_tab("/settings", browser: "another")
  choose_file(elsewhere, joined)
  elsewhere.click("Restore")
  elsewhere.click("Desk")
  elsewhere.click("Karim Mansour")
  expect titles(elsewhere) == [essay, poem]
}

// The first tab has chosen "Low Tide" to join with "Jellyfish Season", and the second has it open.
fn about_to_join() -> (BrowserTab, BrowserTab) {
  (tab, other) = (open_packet("Shira Dagan"), open_tab("/"))
  log(other, "Low Tide", "Shira Dagan", "2027-03-01")
  choose(tab, "Low Tide")
  expect tab.is_enabled("Join")
  (tab, other)
}

type Meddling = readdress | readdress_both | readdress_own | delete

test "nothing is joined once another tab has deleted the chosen packet or changed a sender" {
  (tab, other) = about_to_join()
  meddling = each(Meddling.all)
  if meddling == :delete { pick_for(other, "this packet", "Delete the packet") }
  if meddling is :readdress | :readdress_both { readdress(other, "Karim Mansour") }
  if meddling is :readdress_own | :readdress_both {
    other.visit(tab.address())
    readdress(other, "Karim Mansour")
  }

  expect tab.is_disabled("Join") and tab.count(css("dialog :checked")) == 0
  expect tab.has_text(css("dialog .alert"), "the one that you chose can no longer be joined")
  expect titles(tab) == ["Jellyfish Season"]
  expect saved_text(tab).contains("Low Tide") == (meddling != :delete)
}

test "a packet isn't joined once another tab has sent its letter, but is after a mere decision" {
  (tab, other) = about_to_join()
  other.click("Decline Low Tide")
  other.click("Mark as sent to Shira Dagan")
  expect tab.is_disabled("Join")
  other.click("It wasn't sent")
  tab.click("Join")
  expect on_card(tab, "Low Tide", "header .badge") == ["Declined"]
  expect other.is_visible("There's no such packet")
}

test "the choice doesn't pass to a packet that's logged after the chosen one is undone" {
  (tab, other) = about_to_join()
  other.click("Undo")
  log(other, "Breakwater", "Shira Dagan", "2027-03-01")
  expect listed(tab) == ["Received 1 March 2027 Breakwater"] and asks_again(tab)

  tab.click(css("dialog label bdi", text: "Breakwater"))
  expect tab.count(css("dialog .alert")) == 0
  tab.click("Join")
  expect titles(tab) == ["Jellyfish Season", "Breakwater"]
}

test "the choice doesn't pass to a packet that replaces either one while the tab is frozen" {
  (tab, other) = about_to_join()
  choose(other, "Jellyfish Season")
  while_frozen(tab, elsewhere => log(elsewhere, "Breakwater", "Shira Dagan", "2027-03-01"))
  put_text(other, saved_text(tab))
  expect titles(other) == ["Breakwater"] and asks_again(tab) and asks_again(other)
}

test "a yes to deleting a packet takes nothing that another tab has since joined to it" {
  (tab, other) = (open_packet("Almaz Tadesse"), open_tab("/"))
  log(other, "Injera", "Almaz Tadesse", "2026-12-10")
  pick_for(tab, "this packet", "Delete the packet")
  join_with(other, "Teff")
  tab.click("Yes, delete it")
  expect tab.has_text(css(".toast"), "so it wasn't deleted") and titles(tab).size == 5
}
