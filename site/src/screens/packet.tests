import test_tabs { BrowserTab, css, open_tab }
import ../driving { on_card, open_packet, pick_for, pin_to, readdress, save_button, saved_text }

with test_tabs

test "one poem is withdrawn while another is argued over, and no letter is owed until both are settled" {
  tab = open_packet("Miriam Azoulay")
  pick_for(tab, "Ferry Timetable, 1956", "The writer withdrew it")
  expect tab.texts(css("#tally"))
    == ["Received 17 December 2026 · 2 withdrawn, 1 undecided, 1 declined"]
  tab.click("Desk")
  expect not tab.has_text(css("#owed"), "Miriam Azoulay")

  tab.back()
  tab.click("Decline Salt")
  tab.click("Desk")
  expect tab.has_text(css("#owed"), "Miriam Azoulay")
}

test "withdrawing an accepted poem frees its pages" {
  tab = open_packet("Almaz Tadesse")
  expect on_card(tab, "Absorption Center", ".placement") == ["Projected for No. 44, August 2027"]
  pick_for(tab, "Absorption Center", "The writer withdrew it")
  tab.click("Desk")
  expect tab.texts(css(".genre-poetry .wait")) == ["5 months"]
}

test "a packet that isn't there says so" {
  expect open_tab("/packets/9999").is_visible("There's no such packet")
}

test "readers can change their minds, and a comment isn't lost for want of a verdict" {
  tab = open_packet("Miriam Azoulay")
  expect on_card(tab, "Salt", ".opinion") == ["Readers split"]
  tab.click("Verdicts on Salt")
  tab.type("Yoav's verdict", "Not read")
  expect tab.is_disabled("Save") and tab.is_visible("Yoav's comment needs a verdict.")
  tab.type("Yoav's verdict", "Yes")
  tab.type("Yoav's comment", "Persuaded.")
  tab.type("Dafna's verdict", "Not read")
  tab.click("Save")
  expect on_card(tab, "Salt", ".verdicts li")
    == ["Yes Yoav Persuaded.", "Yes Nasreen The last stanza is the whole point."]
  expect on_card(tab, "Salt", ".opinion") == ["Readers in favor"]
}

test "a translation is projected only while its permission is on record" {
  snow = "Snow in Ashdod"
  tab = open_tab("/")
  tab.click(css("#permissions a"))
  held: List<Text> = ["Held for permission, but promised by August 2027"]
  expect on_card(tab, snow, ".placement") == held

  tab.click("Record permission for {snow}")
  expect tab.is_disabled("Save")
  tab.type("Granted by", "her estate")
  tab.type("Granted on", "2027-03-02")
  tab.click("Save")
  expect tab.is_visible(css("dialog"))
  tab.type("Granted on", "2027-02-20")
  tab.click("Save")
  expect on_card(tab, snow, ".permission") == ["Permission from her estate, 20 February 2027"]
  expect on_card(tab, snow, ".placement")
    == ["Projected for No. 44, August 2027 · promised by August 2027"]

  pick_for(tab, snow, "Remove the permission")
  expect on_card(tab, snow, ".placement") == held
}

// Opens any of the sample's packets, whether or not it's on the desk.
fn open_listed(sender: Str) -> BrowserTab {
  tab = open_tab("/packets")
  tab.click(sender)
  tab
}

fn try_to_delete(sender: Str) -> BrowserTab {
  tab = open_listed(sender)
  pick_for(tab, "this packet", "Delete the packet")
  tab
}

const widow = "The Locksmith's Widow"

test "a packet with a sent letter and a promise is deleted only after a yes, and can come back" {
  tab = try_to_delete("Avner Kedem")
  expect tab.texts(css("dialog h2, dialog p")) == [
    "Delete the packet from Avner Kedem?",
    "Its accepted piece will go with it: “{widow}” (promised by May 2027). "
      + "The sent letter will go too.",
  ]
  tab.click("Cancel")
  expect saved_text(tab) == "" and tab.is_disabled("Undo")

  pick_for(tab, "this packet", "Delete the packet")
  tab.click("Yes, delete it")
  expect tab.address() == "/packets" and not saved_text(tab).contains(widow)
  tab.click("Undo")
  tab.click("Avner Kedem")
  expect on_card(tab, widow, ".placement")
    == ["Projected for No. 43, May 2027 · promised by May 2027"]
  expect tab.texts(css(".letter .status")) == ["Sent 2 September 2026"]
}

test "the question names each accepted piece, and no letter that hasn't gone" {
  expect try_to_delete("Almaz Tadesse").texts(css("dialog p")) == [
    "Its accepted pieces will go with it: “Grandmother Counts in Amharic”, “Absorption Center”.",
  ]
}

fn question_once_pinned(title: Str, number: Int) -> List<Text> {
  tab = open_tab("/issues")
  pin_to(tab, title, number)
  tab.click(title)
  pick_for(tab, "this packet", "Delete the packet")
  tab.texts(css("dialog p"))
}

test "the question names the pin of each piece that has one, after any promise" {
  expect question_once_pinned("Absorption Center", 46) == [
    "Its accepted pieces will go with it: “Grandmother Counts in Amharic”, "
      + "“Absorption Center” (pinned to No. 46).",
  ]
  expect question_once_pinned(widow, 43) == [
    "Its accepted piece will go with it: “{widow}” (promised by May 2027 and pinned to No. 43). "
      + "The sent letter will go too.",
  ]
}

test "a sent letter is asked about, though nothing was accepted" {
  tab = open_packet("Michael Stern")
  tab.click("Mark as sent to Michael Stern")
  pick_for(tab, "this packet", "Delete the packet")
  expect tab.texts(css("dialog p")) == ["The sent letter will go too."]
}

test "a yes deletes nothing if another tab has changed the packet since the question" {
  (tab, other) = (try_to_delete("Avner Kedem"), open_listed("Avner Kedem"))
  pick_for(other, widow, "Change the promise…")
  other.click("Promise by February 2028")
  other.click(save_button())
  changed = saved_text(other)
  tab.click("Yes, delete it")
  expect tab.has_text(css(".toast"), "so it wasn't deleted")
  expect saved_text(tab) == changed and changed.contains(widow)
}

test "a yes deletes nothing if another tab has readdressed the packet and removed its sender" {
  (tab, other) = (open_packet("Almaz Tadesse"), open_packet("Almaz Tadesse"))
  readdress(tab, "Her Agent")
  pick_for(tab, "this packet", "Delete the packet")
  readdress(other, "Almaz Tadesse")
  for step in ["People", "Her Agent", "Remove"] { other.click(step) }

  changed = saved_text(other)
  tab.click("Yes, delete it")
  expect tab.has_text(css(".toast"), "so it wasn't deleted") and saved_text(tab) == changed
}

test "a yes still counts after another tab has changed some other packet" {
  (tab, other) = (try_to_delete("Avner Kedem"), open_packet("Shira Dagan"))
  other.click("Decline Jellyfish Season")
  tab.click("Yes, delete it")
  expect not saved_text(tab).contains(widow)
  expect other.has_text(css("#tally"), "1 declined")
}

test "the question closes if another tab deletes the packet" {
  (tab, other) = (try_to_delete("Avner Kedem"), try_to_delete("Avner Kedem"))
  expect tab.count(css("dialog")) == 1
  other.click("Yes, delete it")
  expect tab.count(css("dialog")) == 0 and tab.is_visible("There's no such packet")
}

test "a packet with nothing accepted or sent goes at once" {
  tab = try_to_delete("Michael Stern")
  expect tab.is_visible("Deleted the packet from Michael Stern.") and tab.count(css("dialog")) == 0
}

test "a packet with a printed piece is refused without a question" {
  tab = try_to_delete("Yonatan Peled")
  expect tab.is_visible("A printed piece stays on record as it is.")
  expect tab.count(css("dialog")) == 0 and saved_text(tab) == ""
}

const balcony = "מרפסת בחיפה"

fn try_to_remove_balcony() -> BrowserTab {
  tab = open_packet("נועם שגיא")
  pick_for(tab, balcony, "Remove from the packet")
  tab
}

test "an accepted piece is removed only after a yes to a question that names its promise" {
  tab = try_to_remove_balcony()
  expect tab.texts(css("dialog h2, dialog p")) == [
    "Remove “{balcony}” from the packet?",
    "It has been accepted. It's promised by August 2027.",
  ]
  expect saved_text(tab) == ""
  tab.click("Yes, remove it")
  expect tab.has_text(css("#tally"), "· 1 declined")
}

test "the question about removing names a piece's pin after its promise" {
  tab = open_tab("/issues")
  pin_to(tab, balcony, 44)
  tab.click(balcony)
  pick_for(tab, balcony, "Remove from the packet")
  expect tab.texts(css("dialog p"))
    == ["It has been accepted. It's promised by August 2027. It's pinned to No. 44."]
}

test "a yes removes nothing if another tab has pinned the piece since the question" {
  (tab, other) = (try_to_remove_balcony(), open_tab("/issues"))
  pin_to(other, balcony, 44)
  changed = saved_text(other)
  tab.click("Yes, remove it")
  expect tab.has_text(css(".toast"), "so it wasn't removed") and saved_text(tab) == changed
}

test "the question about removing closes if another tab removes the piece" {
  (tab, other) = (try_to_remove_balcony(), try_to_remove_balcony())
  other.click("Yes, remove it")
  expect tab.count(css("dialog")) == 0
}
