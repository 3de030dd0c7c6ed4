// Pins, as the editor meets them across the screens.
import test_tabs { BrowserTab, css, in_row, open_tab }
import ./driving {
  change_issue, choose_file, choose_issue, cost, log_and_weigh, on_card, open_packet, pick_for,
  pin_to, save_button, saved_text, titles_in,
}

with test_tabs

const alphabets = "My Father's Three Alphabets"

fn open_pinned(title: Str, number: Int) -> BrowserTab {
  tab = open_tab("/issues")
  pin_to(tab, title, number)
  tab
}

fn question(tab: BrowserTab) -> List<Text> { tab.texts(css("dialog h2, dialog p")) }

// Every placement in the planned issues, in no particular order.
fn placements(tab: BrowserTab) -> Set<Text> {
  Set.of(
    [43, 44, 45, 46, 47].flat_map(number => titles_in(tab, number).map(title => "{number} {title}"))
  )
}

test "a pinned essay moves alone, and its pin outlasts a reload, a reordering and a backup" {
  tab = open_tab("/issues")
  unpinned = placements(tab)
  pin_to(tab, alphabets, 44)
  pinned = Set.of(unpinned.keys().map(it => it.replace("43 {alphabets}", "44 {alphabets}")))
  expect placements(tab) == pinned and pinned != unpinned
  expect tab.texts(css("#issue-43 .genre-essay h3")) == ["Essays 0 of 12 pages"]
  tab.click("Desk")
  expect tab.texts(css(".genre-essay .wait")) == ["2 months"]

  tab.visit("/issues?show=queue")
  tab.reload()
  tab.focus(in_row(alphabets, css("button")))
  for key in ["space", "up", "space"] { tab.press(key) }
  expect tab.texts(css(".queued .title")).find(alphabets) == 4

  elsewhere = open_tab("/settings", browser: "another")
  choose_file(elsewhere, saved_text(tab))
  elsewhere.click("Restore")
  elsewhere.click("Issues")
  expect placements(elsewhere) == pinned
  elsewhere.click("Pin {alphabets} to an issue")
  elsewhere.click("No pin")
  elsewhere.click("Save")
  expect placements(elsewhere) == unpinned
}

test "a pin outlasts a changed promise, and can be later or earlier than the promise" {
  widow = "The Locksmith's Widow"
  tab = open_tab("/issues")
  tab.click(widow)
  letter = tab.texts(css(".sheet"))
  pick_for(tab, widow, "Pin to an issue…")
  choose_issue(tab, 47)
  tab.click("Pin anyway")
  expect tab.texts(css(".sheet")) == letter and letter.size == 1
  tab.click("Issues")
  expect titles_in(tab, 43, genre: "fiction") == ["A History of the Stairwell"]
  expect titles_in(tab, 45, genre: "fiction") == ["The Last Projectionist"]
  tab.click("Desk")
  expect tab.count(css("#threatened li")) == 2 and tab.count(css("#owed li")) == 3

  tab.click(widow)
  pick_for(tab, widow, "Change the promise…")
  tab.click("Promise by May 2028")
  tab.click("Save")
  expect on_card(tab, widow, ":is(.pin, .placement)")
    == ["Pinned to No. 47", "Projected for No. 47, May 2028 · promised by May 2028"]
  pick_for(tab, widow, "Pin to an issue…")
  choose_issue(tab, 43)
  expect tab.count(css(".outcome .danger")) == 0
  tab.click("Pin")
  expect on_card(tab, widow, ".placement")
    == ["Projected for No. 43, May 2027 · promised by May 2028"]
}

test "a pinned translation holds no pages until its permission comes, and then beats a newer pin" {
  (snow, reserve) = ("Snow in Ashdod", "Reserve Duty")
  tab = open_pinned(snow, 44)
  expect tab.texts(css("#left-out .title")) == [snow]
    and titles_in(tab, 44, genre: "fiction") == [reserve]
  pin_to(tab, reserve, 44)
  tab.click("Desk")
  expect tab.texts(css("#blocked li"))
    == ["{snow} Blocked from No. 44, August 2027, for lack of permission"]

  tab.click(css("#blocked a"))
  tab.click("Record permission for {snow}")
  tab.type("Granted by", "her estate")
  tab.click("Save")
  tab.click("Desk")
  expect tab.texts(css("#blocked li"))
    == ["{reserve} Blocked from No. 44, August 2027, for lack of pages (22 pages of 18)"]
  tab.click("Issues")
  expect tab.texts(css("#left-out .title")) == [reserve]
    and titles_in(tab, 44, genre: "fiction") == [snow]

  change_issue(tab, 44, "Pages of fiction", "22")
  expect titles_in(tab, 44, genre: "fiction") == [snow, reserve]
  tab.click("Desk")
  expect tab.is_visible("No pin is blocked.")
}

test "an acceptance is warned of what a pinned translation's permission would cost" {
  coat = "A Coat from Lublin"
  (pages, is_pinned) = each((5, true), (4, true), (5, false))
  tab = open_packet("Eli Navon")
  tab.click("Accept {coat}")
  tab.click("Accept")
  tab.click("Issues")
  if is_pinned { pin_to(tab, coat, 44) }
  log_and_weigh(tab, "Birches", "Olga Lind", "Poetry", pages)
  tab.click("Promise by August 2027")
  if pages == 5 and is_pinned {
    expect cost(tab) == "Threatens 1 promise"
    expect tab.texts(css("#if-permitted :is(.title, .danger)"))
      == ["מרפסת בחיפה", "No. 44, August 2027 → No. 45, November 2027"]
  } else {
    expect tab.is_visible("This threatens no other promise.") and tab.is_visible("Accept")
  }
}

test "a pin is marked in its issue, in the queue and on its card" {
  tab = open_pinned(alphabets, 44)
  mark = "Pinned to No. 44"
  expect tab.texts(css(".pin")) == [mark] and tab.count(css("#issue-44 .genre-essay .pin")) == 1
  tab.click("Queue")
  expect tab.texts(css(".queued:has(.pin) .title")) == [alphabets]
  expect tab.texts(css(".queued .title")).find(alphabets) == 5
  tab.click("Planned")
  tab.click(alphabets)
  expect on_card(tab, alphabets, ".pin") == [mark]
  tab.click("Desk")
  expect tab.is_visible("No pin is blocked.")
}

test "a blocked pin is marked among the pieces in no issue, and is on the desk" {
  // Its writer was in No. 42.
  tab = open_pinned("Late Figs", 45)
  tab.click("Settings")
  tab.type("Issues to sit out afterward", "3")
  tab.click("Save")
  tab.click("Issues")
  expect tab.texts(css("#left-out li:has(.pin) .title")) == ["Late Figs"]
  tab.click("Desk")
  expect tab.texts(css("#blocked li"))
    == ["Late Figs Blocked from No. 45, November 2027, by the writer's limit"]
}

test "a pin follows its issue, and goes with it after a yes" {
  tab = open_pinned(alphabets, 44)
  change_issue(tab, 44, "Month", "December")
  expect tab.texts(css("#issue-45 .theme")) == ["Mother Tongues"]
  expect titles_in(tab, 45, genre: "essay") == [alphabets]

  before = saved_text(tab)
  pick_for(tab, "No. 45", "Cancel the issue")
  expect question(tab) == ["Cancel No. 45, December 2027?", "This will unpin “{alphabets}”."]
  tab.click("Keep it")
  expect saved_text(tab) == before
  pick_for(tab, "No. 45", "Cancel the issue")
  tab.click("Yes, cancel it")
  expect titles_in(tab, 43, genre: "essay") == [alphabets]

  tab.click("Plan an issue")
  tab.type("Month", "December")
  tab.type("Year", "2027")
  tab.click("Save")
  expect tab.texts(css("#issue-45 .month")) == ["December 2027"]
  expect titles_in(tab, 43, genre: "essay") == [alphabets] and not saved_text(tab).contains(`"pin"`)
}

test "a yes cancels nothing if another tab has changed the issue's pins" {
  (tab, other) = (open_pinned(alphabets, 44), open_tab("/issues"))
  pick_for(tab, "No. 44", "Cancel the issue")
  (title, number) = each((alphabets, 46), ("Absorption Center", 44))
  pin_to(other, title, number)
  changed = saved_text(other)
  tab.click("Yes, cancel it")
  expect tab.has_text(css(".toast"), "so it wasn't canceled") and saved_text(tab) == changed
}

test "a yes cancels nothing if another tab has changed the issue itself" {
  (tab, other) = (open_pinned(alphabets, 44), open_tab("/issues"))
  pick_for(tab, "No. 44", "Cancel the issue")
  (field, value) = each(("Theme, if it has one", "Exile"), ("Pages of essays", "20"))
  change_issue(other, 44, field, value)
  changed = saved_text(other)
  tab.click("Yes, cancel it")
  expect saved_text(tab) == changed and tab.has_text(css(".toast"), "so it wasn't canceled")
}

test "a yes still cancels the issue after another tab withdraws a piece that isn't pinned to it" {
  (tab, other) = (open_pinned(alphabets, 44), open_tab("/issues"))
  pick_for(tab, "No. 44", "Cancel the issue")
  other.click("Hamsin")
  pick_for(other, "Hamsin", "The writer withdrew it")
  tab.click("Yes, cancel it")
  expect not saved_text(tab).contains(`"pin"`)
  expect tab.texts(css(".issue h2")) == ["No. 43", "No. 44", "No. 45", "No. 46"]
  expect tab.texts(css(".issue .month"))
    == ["May 2027", "November 2027", "February 2028", "May 2028"]
}

test "the question about canceling closes if another tab cancels the issue" {
  (tab, other) = (open_pinned(alphabets, 44), open_tab("/issues"))
  for it in [tab, other] { pick_for(it, "No. 44", "Cancel the issue") }

  other.click("Yes, cancel it")
  expect tab.count(css("dialog")) == 0
}

// The essay has 10 pages.
fn block_the_essay() -> BrowserTab {
  tab = open_pinned(alphabets, 43)
  change_issue(tab, 43, "Pages of essays", "9")
  tab
}

test "an issue goes to press without a piece that's blocked from it, which is then unpinned" {
  tab = block_the_essay()
  expect tab.texts(css("#left-out .title")) == [alphabets, "Snow in Ashdod"]
  expect tab.texts(css("#left-out .placement"))[0]
    == "Blocked from No. 43, May 2027, for lack of pages (10 pages of 9)"
  expect titles_in(tab, 44, genre: "essay").is_empty()

  tab.click("Send to press…")
  expect question(tab)[0] == "Send No. 43 to press with 5 pieces?"
  expect question(tab)[1].ends_with("Blocked, and so left behind and unpinned: “{alphabets}”.")
  tab.click("Send to press")
  expect titles_in(tab, 44, genre: "essay") == [alphabets] and not saved_text(tab).contains(`"pin"`)
  tab.click("Printed")
  expect tab.count(css("#issue-43 .title")) == 5 and titles_in(tab, 43, genre: "essay").is_empty()
}

test "a yes prints nothing if another tab has changed which pieces are blocked from the issue" {
  (tab, other) = (block_the_essay(), open_tab("/issues"))
  tab.click("Send to press…")
  (title, number) = each((alphabets, 46), ("Snow in Ashdod", 43))
  other.click("Pin {title} to an issue")
  choose_issue(other, number)
  other.click(save_button())
  changed = saved_text(other)
  tab.click("Send to press")
  expect tab.has_text(css(".toast"), "That issue has just changed.") and saved_text(tab) == changed
}
