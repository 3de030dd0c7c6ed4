import test_tabs { BrowserTab, css, open_tab }
import ../driving {
  asks_again, change_issue, choose_issue, cost, is_outdated, on_card, pick_for, pin_to,
  put_register, saved_text, while_frozen,
}
import ../rules/fixtures { a_piece, a_register, accepted, day, translated }
import ../rules/packets { Packet, PacketId }
import ../rules/people { Person, PersonId }

with test_tabs

const widow = "The Locksmith's Widow"
const absorption = "Absorption Center"

fn weigh(title: Str) -> BrowserTab {
  tab = open_tab("/issues")
  tab.click("Pin {title} to an issue")
  tab
}

fn barred(tab: BrowserTab) -> List<Text> { tab.texts(css(".choice:has(:disabled)")) }

test "no pin and every planned issue are offered, and saving the same pin changes nothing" {
  tab = weigh("My Father's Three Alphabets")
  expect tab.texts(css(".choice b")) == [
    "No pin",
    "No. 43, May 2027, “Keys”",
    "No. 44, August 2027, “Mother Tongues”",
    "No. 45, November 2027, “Harvest”",
    "No. 46, February 2028, “Salt Water”",
    "No. 47, May 2028",
  ]
  expect tab.is_checked("No pin")
  choose_issue(tab, 44)
  expect cost(tab) == "Moves nothing else"
  expect tab.texts(css("#likely")) == ["No. 44, August 2027 A wait of 5 months"]
  tab.click("Pin")

  tab.reload()
  tab.click("Pin My Father's Three Alphabets to an issue")
  expect tab.is_checked("No. 44, August 2027, “Mother Tongues”")
  tab.click("Pin")
  expect tab.is_disabled("Undo")
}

test "a pin's threats are named in both lists, and it then holds its pages against a promise" {
  tab = weigh("A History of the Stairwell")
  choose_issue(tab, 43)
  expect cost(tab) == "Threatens 2 promises"
  expect tab.texts(css("#threats li"))
    == ["{widow} Avner Kedem · promised by May 2027 No. 43, May 2027 → No. 44, August 2027"]
  expect tab.texts(css("#if-permitted .title")) == ["Snow in Ashdod"]
  expect tab.texts(css("#if-permitted .danger")) == ["No. 44, August 2027 → No. 45, November 2027"]
  expect tab.texts(css("#moves li"))
    == ["Reserve Duty Yonatan Peled No. 44, August 2027 → No. 45, November 2027"]
  tab.click("Pin anyway")

  tab.click("Pin {widow} to an issue")
  expect barred(tab)
    == ["No. 43, May 2027, “Keys” It would be blocked for lack of pages (30 pages of 18)"]
}

test "an issue that the writer has to sit out can't be chosen" {
  expect barred(weigh("Reserve Duty"))
    == ["No. 43, May 2027, “Keys” It would be blocked by the writer's limit"]
}

test "a pin that breaks the piece's own promise says so, and needs anyway" {
  tab = weigh(widow)
  choose_issue(tab, 47)
  expect cost(tab) == "Its own promise can't be kept"
  expect tab.texts(css(".broken")) == ["The promise to run “{widow}” by May 2027 can't be kept."]
  expect tab.is_visible("Pin anyway")
}

test "a pin that breaks two of a packet's own promises names both" {
  tab = weigh("Hamsin")
  tab.click("Apply to all 2 accepted pieces in this packet")
  choose_issue(tab, 47)
  expect cost(tab) == "2 of their own promises can't be kept"
  expect tab.texts(css(".broken")) == [
    "The promise to run “Inventory of a Rented Flat” by May 2027 can't be kept.",
    "The promise to run “Hamsin” by May 2027 can't be kept.",
  ]
  expect tab.texts(css("#moves li")) == [
    "Grandmother Counts in Amharic Almaz Tadesse No. 44, August 2027 → No. 43, May 2027",
    "{absorption} Almaz Tadesse No. 44, August 2027 → No. 43, May 2027",
  ]
  tab.click("Pin anyway")
  tab.click("Desk")
  expect tab.texts(css("#threatened a"))
    == ["Inventory of a Rented Flat", "Hamsin", "Snow in Ashdod"]
}

test "a translation's pin is forecast with its permission, as the dialog warns" {
  tab = weigh("Snow in Ashdod")
  expect tab.texts(css("dialog .alert")) == [
    "No issue takes “Snow in Ashdod” until permission is recorded, even with a pin. "
      + "The dates below suppose that it came today.",
  ]
  expect tab.is_checked("No pin") and tab.texts(css("#likely strong")) == ["No. 44, August 2027"]
}

test "the tick box pins all of a packet's accepted pieces, or none if one would be blocked" {
  tab = weigh("Late Figs")
  all = "Apply to all 2 accepted pieces in this packet"
  expect not tab.is_checked(all)
  tab.click(all)
  choose_issue(tab, 45)
  tab.click("Pin")
  tab.click("Late Figs")
  for poem in ["Late Figs", "Psalm for a Water Heater"] {
    expect on_card(tab, poem, ".pin") == ["Pinned to No. 45"]
  }

  expect on_card(tab, "Sabbath Elevator", ":is(.pin, .placement)") == ["Ran in February 2027"]

  tab.click("Desk")
  tab.click("Almaz Tadesse")
  letter = tab.texts(css(".sheet"))
  pick_for(tab, "Grandmother Counts in Amharic", "Pin to an issue…")
  choose_issue(tab, 45)
  expect tab.texts(css("#moves li"))
    == ["{absorption} Almaz Tadesse No. 44, August 2027 → Its writer would appear too often"]
  expect tab.is_enabled("Pin")
  tab.click(all)
  expect cost(tab) == "“{absorption}” would be blocked for lack of pages (9 pages of 8)"
  expect barred(tab).size == 1 and tab.is_disabled("Pin")

  choose_issue(tab, 46)
  tab.click("Pin")
  expect tab.texts(css(".pin")) == ["Pinned to No. 46", "Pinned to No. 46"]
  expect tab.texts(css(".sheet")) == letter
  tab.click("Undo")
  expect tab.count(css(".pin")) == 0
  tab.click("Redo")

  before = saved_text(tab)
  pick_for(tab, absorption, "Remove from the packet")
  expect tab.texts(css("dialog h2, dialog p"))
    == ["Remove “{absorption}” from the packet?", "It has been accepted. It's pinned to No. 46."]
  tab.click("Cancel")
  expect saved_text(tab) == before
  pick_for(tab, absorption, "Reopen the decision")
  tab.click("Accept {absorption}")
  tab.click("Accept")
  expect on_card(tab, absorption, ".pin").is_empty() and tab.count(css(".pin")) == 1
}

test "a promise that would be lost until the packet's other poem has permission is named" {
  // March has four pages for promised poems of three pages and one.
  var register = a_register([
    a_piece(11, status: accepted(1), writer: 5),
    translated(a_piece(12, status: accepted(2), writer: 5), false),
  ])
  register.packets.push(Packet(PacketId(2), PersonId(6), day("2027-01-05"), [
    a_piece(13, status: accepted(3, by: "2027-03"), pages: 3, writer: 6),
    a_piece(14, status: accepted(4, by: "2027-03"), writer: 7),
  ]))
  register.packets[0].sender = PersonId(5)
  register.people = [5, 6, 7, 99].map(id => Person { id: PersonId(id), name: "Poet {id}" })

  tab = open_tab("/issues")
  put_register(tab, register)
  tab.click("Pin Piece 11 to an issue")
  tab.click("Apply to all 2 accepted pieces in this packet")
  choose_issue(tab, 1)
  expect cost(tab) == "Threatens 2 promises"
  expect tab.texts(css("#threats .title")) == ["Piece 13"]
  expect tab.texts(css("#meanwhile .title")) == ["Piece 14"]
  tab.click("Pin anyway")
  expect tab.is_visible("The date promised for “Piece 14” is now threatened.")
}

test "the dialog outlasts another tab's moving the piece, and closes if it's withdrawn" {
  (tab, other) = (weigh(absorption), open_tab("/issues"))
  pin_to(other, absorption, 47)
  expect tab.count(css("dialog")) == 1
  other.click(absorption)
  pick_for(other, absorption, "The writer withdrew it")
  expect tab.count(css("dialog")) == 0
  other.click("Undo")
  expect tab.count(css("dialog")) == 0
}

test "a dialog that was left open doesn't erase another tab's pin" {
  alphabets = "My Father's Three Alphabets"
  (tab, other) = (weigh(alphabets), open_tab("/issues"))
  pin_to(other, alphabets, 44)
  tab.press_in("No pin", "enter")
  expect other.texts(css(".item:has(.pin) :is(.title, .pin)")) == [alphabets, "Pinned to No. 44"]
  expect is_outdated(tab)
}

test "a dialog that was left open doesn't move another tab's pin with the rest of the packet" {
  (tab, other) = (weigh("Grandmother Counts in Amharic"), open_tab("/issues"))
  all = "Apply to all 2 accepted pieces in this packet"
  tab.click(all)
  choose_issue(tab, 46)
  pin_to(other, absorption, 47)
  tab.press_in(css(".choice :checked"), "enter")
  expect other.texts(css(".item:has(.pin) :is(.title, .pin)")) == [absorption, "Pinned to No. 47"]
  expect is_outdated(tab)

  // The other poem alone hasn't been changed.
  tab.click(all)
  tab.click("No pin")
  expect tab.is_enabled("Save")
}

test "nothing is saved for an issue that another tab has canceled" {
  (tab, other) = (weigh(absorption), open_tab("/issues"))
  choose_issue(tab, 47)
  pick_for(other, "No. 47", "Cancel the issue")
  expect tab.is_disabled("Pin") and tab.count(css(".choice :checked")) == 0
  expect tab.has_text(css(".outcome"), "Choose again.")
}

fn put_harvest_in_august(tab: BrowserTab) {
  tab.visit("/issues")
  change_issue(tab, 44, "Month", "September")
  change_issue(tab, 45, "Month", "August")
}

test "the choice doesn't pass to another issue that's moved into its month" {
  tab = weigh("My Father's Three Alphabets")
  choose_issue(tab, 44)
  is_frozen = each(false, true)
  if is_frozen {
    while_frozen(tab, put_harvest_in_august)
  } else {
    put_harvest_in_august(open_tab("/"))
  }

  expect asks_again(tab)

  tab.click("No. 45, September 2027, “Mother Tongues”")
  tab.click("Pin")
  expect tab.texts(css(".issue:has(.pin) .theme")) == ["Mother Tongues"]
}

test "the choice stays with an issue that only gets another number" {
  (tab, other) = (weigh(absorption), open_tab("/issues"))
  choose_issue(tab, 47)
  pick_for(other, "No. 46", "Cancel the issue")
  expect tab.is_checked("No. 46, May 2028") and tab.is_enabled("Pin")
}
