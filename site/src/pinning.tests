// Pins, as the editor meets them across the screens.
import test_tabs { BrowserTab, css, open_tab }
import ./driving { on_card, pick_for, pin_to, saved_text }

with test_tabs

const alphabets = "My Father's Three Alphabets"

fn open_pinned(title: Str, number: Int) -> BrowserTab {
  tab = open_tab("/issues")
  pin_to(tab, title, number)
  tab
}

fn titles_in(tab: BrowserTab, number: Int, genre: Str) -> List<Text> {
  tab.texts(css("#issue-{number} .genre-{genre} .title"))
}

fn change_issue(tab: BrowserTab, number: Int, field: Str, value: Str) {
  pick_for(tab, "No. {number}", "Change its pages or month…")
  tab.type(field, value)
  tab.click("Save")
}

fn question(tab: BrowserTab) -> List<Text> { tab.texts(css("dialog h2, dialog p")) }

test "a pin is marked in its issue, in the queue and on its card" {
  tab = open_pinned(alphabets, 44)
  mark = "Pinned to No. 44"
  expect tab.texts(css(".pin")) == [mark] and tab.count(css("#issue-44 .genre-essay .pin")) == 1
  tab.click("Queue")
  expect tab.texts(css(".queued:has(.pin) .title")) == [alphabets]
  expect tab.texts(css(".queued .title")).find(alphabets) == 5
  tab.click("Planned")
  tab.click(alphabets)
  expect on_card(tab, alphabets, ".pin") == [mark]
  tab.click("Desk")
  expect tab.is_visible("No pin is blocked.")
}

test "a blocked pin is marked among the pieces in no issue, and is on the desk" {
  // Its writer was in No. 42.
  tab = open_pinned("Late Figs", 45)
  tab.click("Settings")
  tab.type("Issues to sit out afterward", "3")
  tab.click("Save")
  tab.click("Issues")
  expect tab.texts(css("#left-out li:has(.pin) .title")) == ["Late Figs"]
  tab.click("Desk")
  expect tab.texts(css("#blocked li"))
    == ["Late Figs Blocked from No. 45, November 2027, by the writer's limit"]
}

test "a pin follows its issue, and goes with it after a yes" {
  tab = open_pinned(alphabets, 44)
  change_issue(tab, 44, "Month", "December")
  expect tab.texts(css("#issue-45 .theme")) == ["Mother Tongues"]
  expect titles_in(tab, 45, "essay") == [alphabets]

  before = saved_text(tab)
  pick_for(tab, "No. 45", "Cancel the issue")
  expect question(tab) == ["Cancel No. 45, December 2027?", "This will unpin “{alphabets}”."]
  tab.click("Keep it")
  expect saved_text(tab) == before
  pick_for(tab, "No. 45", "Cancel the issue")
  tab.click("Yes, cancel it")
  expect titles_in(tab, 43, "essay") == [alphabets]

  tab.click("Plan an issue")
  tab.type("Month", "December")
  tab.type("Year", "2027")
  tab.click("Save")
  expect tab.texts(css("#issue-45 .month")) == ["December 2027"]
  expect titles_in(tab, 43, "essay") == [alphabets] and not saved_text(tab).contains(`"pin"`)
}

test "a yes cancels nothing if another tab has changed the issue's pins" {
  (tab, other) = (open_pinned(alphabets, 44), open_tab("/issues"))
  pick_for(tab, "No. 44", "Cancel the issue")
  (title, number) = each((alphabets, 46), ("Absorption Center", 44))
  pin_to(other, title, number)
  changed = saved_text(other)
  tab.click("Yes, cancel it")
  expect tab.has_text(css(".toast"), "so it wasn't canceled") and saved_text(tab) == changed
}

test "the question about canceling closes if another tab cancels the issue" {
  (tab, other) = (open_pinned(alphabets, 44), open_tab("/issues"))
  for it in [tab, other] { pick_for(it, "No. 44", "Cancel the issue") }

  other.click("Yes, cancel it")
  expect tab.count(css("dialog")) == 0
}

// The essay has 10 pages.
fn block_the_essay() -> BrowserTab {
  tab = open_pinned(alphabets, 43)
  change_issue(tab, 43, "Pages of essays", "9")
  tab
}

test "an issue goes to press without a piece that's blocked from it, which is then unpinned" {
  tab = block_the_essay()
  expect tab.texts(css("#left-out .title")) == [alphabets, "Snow in Ashdod"]
  expect tab.texts(css("#left-out .placement"))[0]
    == "Blocked from No. 43, May 2027, for lack of pages (10 pages of 9)"
  expect titles_in(tab, 44, "essay").is_empty()

  tab.click("Send to press…")
  expect question(tab)[0] == "Send No. 43 to press with 5 pieces?"
  expect question(tab)[1].ends_with("Blocked, and so left behind and unpinned: “{alphabets}”.")
  tab.click("Send to press")
  expect titles_in(tab, 44, "essay") == [alphabets] and not saved_text(tab).contains(`"pin"`)
  tab.click("Printed")
  expect tab.count(css("#issue-43 .title")) == 5 and titles_in(tab, 43, "essay").is_empty()
}
