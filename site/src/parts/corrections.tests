import test_tabs { BrowserTab, css }
import ../driving { on_card, open_packet, pick_for, saved_text }

with test_tabs

test "a corrected length changes the projection" {
  tab = open_packet("Almaz Tadesse")
  pick_for(tab, "Absorption Center", "Correct the details…")
  tab.type("Pages", "9")
  tab.click("Save")
  expect on_card(tab, "Absorption Center", ".placement") == ["Too long for any planned issue"]
}

test "a forgotten piece holds the letter back, until it's removed again" {
  tab = open_packet("Michael Stern")
  pick_for(tab, "this packet", "Add a piece…")
  tab.type("Title", "Against Nostalgia")
  tab.click("Save")
  expect tab.has_text(css(".toast"), "Give each piece its own title")
  tab.type("Title", "For Nostalgia")
  tab.click("Save")
  expect tab.texts(css(".unwritten .title")) == ["For Nostalgia"]
  pick_for(tab, "For Nostalgia", "Remove from the packet")
  expect tab.count(css(".sheet")) == 1
}

test "a packet can be readdressed, deleted and brought back" {
  tab = open_packet("Michael Stern")
  pick_for(tab, "this packet", "Correct the sender or date…")
  tab.type("From", "Michal Stern")
  tab.type("Received on", "2027-01-02")
  tab.click("Save")
  expect tab.has_text(css(".sheet"), "Dear Michal Stern,")
  pick_for(tab, "this packet", "Delete the packet")
  expect tab.count(css(".row-link")) == 18
  tab.click("Undo")
  expect tab.is_visible("2 January 2027")
}

test "a form that was left open doesn't turn a translation back into original work" {
  poem = "Absorption Center"
  (tab, other) = (open_packet("Almaz Tadesse"), open_packet("Almaz Tadesse"))
  for it in [tab, other] { pick_for(it, poem, "Correct the details…") }

  other.type("Translator", "Maya Tal")
  other.click("Save")
  tab.type("Pages", "1")
  tab.press("enter")
  expect on_card(other, poem, ".placement") == ["Held for permission"]
  expect tab.has_text(css("dialog .alert"), "Another tab has changed this")
}

const yes = "Yes, drop the permission"
const no = "No, go back"

const as_permitted: List<Text> = [
  "1-page poem by Rokhl Fishbeyn, tr. Eli Navon",
  "Projected for No. 44, August 2027",
  "Permission from The Fishbeyn estate, 1 March 2027",
]

fn about_geese(tab: BrowserTab) -> List<Text> {
  on_card(tab, "Geese", ":is(header small, .placement, .permission)")
}

fn permit_geese(tab: BrowserTab) {
  tab.click("Record permission for Geese")
  tab.type("Granted by", "The Fishbeyn estate")
  tab.click("Save")
  tab.click("Accept Geese")
  tab.click("Accept")
}

// Presses Save on a correction to "Geese", which has its permission.
fn correct_geese(field: Str, typed: Str) -> BrowserTab {
  tab = open_packet("Eli Navon")
  permit_geese(tab)
  pick_for(tab, "Geese", "Correct the details…")
  tab.type(field, typed)

  // An emptied name's suggestions lie over the button until the focus leaves.
  tab.focus("Pages")
  tab.click("Save")
  tab
}

test "a correction drops a permission only after a yes, and one Undo brings it back" {
  tab = correct_geese("Writer", "Rokhl Fishbein")
  expect about_geese(tab) == as_permitted
  expect tab.texts(css("dialog:not(:has(input)) :is(h2, p)")) == [
    "Drop the permission for “Geese”?",
    "The Fishbeyn estate granted it on 1 March 2027, and it lapses if the writer or the translator "
      + "changes. To mend a spelling and keep the permission, change the person's name under People.",
  ]
  tab.click(no)
  expect tab.value("Writer") == "Rokhl Fishbein" and not saved_text(tab).contains("Fishbein")
  expect about_geese(tab) == as_permitted

  before = saved_text(tab)
  tab.click("Save")
  tab.click(yes)
  expect tab.count(css("dialog")) == 0
  expect about_geese(tab) == [
    "1-page poem by Rokhl Fishbein, tr. Eli Navon",
    "Held for permission",
    "No permission yet. Record permission",
  ]
  tab.click("Undo")
  expect about_geese(tab) == as_permitted and saved_text(tab) == before
}

test "another translator, or none, is asked about too, and Escape is a no" {
  typed = each("Lev Gurvich", "")
  tab = correct_geese("Translator", typed)
  expect tab.is_visible(yes)
  tab.press("escape")
  expect about_geese(tab) == as_permitted and not tab.is_visible(yes)
  expect tab.value("Translator") == typed
}

test "a correction that keeps the permission asks nothing" {
  (field, typed) = each(("Title", "Wild Geese"), ("Pages", "2"), ("Writer", "rokhl-fishbeyn"))
  tab = correct_geese(field, typed)
  expect tab.count(css("dialog")) == 0 and tab.texts(css(".permission")).has(as_permitted[2])
}

test "a correction to a translation that has no permission asks nothing" {
  tab = open_packet("Eli Navon")
  pick_for(tab, "A Coat from Lublin", "Correct the details…")
  tab.type("Writer", "Rokhl Fishbein")
  tab.click("Save")
  expect on_card(tab, "A Coat from Lublin", "header small")
    == ["2-page poem by Rokhl Fishbein, tr. Eli Navon"]
}

test "a correction that's refused anyway doesn't ask about the permission" {
  tab = correct_geese("Title", "A Coat from Lublin")
  tab.type("Writer", "Rokhl Fishbein")
  tab.click("Save")
  expect tab.count(css("dialog")) == 1 and about_geese(tab) == as_permitted
}

test "a permission that another tab has recorded since the form was opened is asked about" {
  (tab, other) = (open_packet("Eli Navon"), open_packet("Eli Navon"))
  pick_for(tab, "Geese", "Correct the details…")
  tab.type("Translator", "Lev Gurvich")
  permit_geese(other)
  tab.click("Save")
  expect about_geese(other) == as_permitted and tab.is_visible(yes)
}

test "a yes changes nothing if another tab has changed the piece or its people's names" {
  (tab, other) = (correct_geese("Writer", "Rokhl Fishbein"), open_packet("Eli Navon"))
  steps: List<Text> = each(
    ["More for Geese", "Remove the permission"],
    ["More for Geese", "Change the promise…", "Promise by May 2028", "Save"],
    ["People", "Eli Navon", "Change details…"],
  )
  for step in steps { other.click(step) }

  if steps[0] == "People" {
    other.type("Name", "Eliyahu Navon")
    other.click("Save")
  }

  changed = saved_text(other)
  tab.click(yes)
  expect saved_text(tab) == changed and tab.has_text(css(".toast"), "so it wasn't corrected")
  expect tab.value("Writer") == "Rokhl Fishbein"
}

test "the question and its form both close if another tab removes the piece" {
  (tab, other) = (correct_geese("Writer", "Rokhl Fishbein"), open_packet("Eli Navon"))
  pick_for(other, "Geese", "Remove from the packet")
  other.click("Yes, remove it")
  expect tab.count(css("dialog")) == 0
  tab.click("People")
  expect tab.is_visible("Rokhl Fishbeyn") and not saved_text(tab).contains("Fishbein")
}

test "a yes to dropping a permission still counts after another tab declines some other piece" {
  coat = "A Coat from Lublin"
  (tab, other) = (correct_geese("Writer", "Rokhl Fishbein"), open_packet("Eli Navon"))
  other.click("Decline {coat}")
  tab.click(yes)
  expect on_card(tab, "Geese", ":is(header small, .permission)")
    == ["1-page poem by Rokhl Fishbein, tr. Eli Navon", "No permission yet. Record permission"]
  expect on_card(tab, coat, "header :is(small, .badge)")
    == ["2-page poem by Rokhl Fishbeyn, tr. Eli Navon", "Declined"]
}

test "a spelling that's mended under People keeps the permission, as the question says" {
  tab = open_packet("Eli Navon")
  permit_geese(tab)
  for step in ["People", "Rokhl Fishbeyn", "Change details…"] { tab.click(step) }

  tab.type("Name", "Rokhl Fishbein")
  tab.click("Save")
  tab.click("Geese")
  expect about_geese(tab) == as_permitted.map(it => it.replace("Rokhl Fishbeyn", "Rokhl Fishbein"))
}
