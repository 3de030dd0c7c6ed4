import test_tabs { BoundingBox, BrowserTab, becomes_true, css, open_tab, wait }
import ../driving {
  asks_again, change_issue, cost, is_outdated, log_and_weigh, on_card, open_packet, pick_for,
  put_register, saved_text, while_frozen,
}
import ../rules/fixtures { an_issue }
import ../rules/register { Register }

with test_tabs

const ferry = "Ferry Timetable, 1956"

test "each choice says what it would cost" {
  tab = open_packet("Miriam Azoulay")
  tab.click("Accept {ferry}")

  // She was in No. 41, so she sits out No. 43. No. 44 has one page free, and No. 45 has four.
  expect tab.texts(css("#likely")) == ["No. 45, November 2027 A wait of 8 months"]
  free = "Moves nothing else"
  expect tab.texts(css(".choice small"))
    == [free, "Can't be kept", "Moves 1 piece", free, free, free]

  tab.click("Promise by May 2027")
  expect tab.texts(css("#likely"))
    == ["No. 44, August 2027 A wait of 5 months, which is later than promised"]
  expect tab.is_visible("Accept anyway")
  tab.click("Promise by August 2027")

  // The displaced poem's writer stays in No. 44 with another, and so sits out the next two.
  expect tab.texts(css("#moves li"))
    == ["Absorption Center Almaz Tadesse No. 44, August 2027 → No. 47, May 2028"]
  expect tab.texts(css("#standing")) == ["Already threatened: “Snow in Ashdod”"]
  tab.click("Accept")
  expect on_card(tab, ferry, ".placement")
    == ["Projected for No. 44, August 2027 · promised by August 2027"]
}

test "a threatened promise is named before accepting, and is on the desk afterward" {
  tab = open_packet("Shira Dagan")
  tab.click("Accept Jellyfish Season")
  expect tab.texts(css(".choice"))[1] == "Promise by May 2027 Threatens 1 promise"
  tab.click("Promise by May 2027")
  expect tab.texts(css("#threats .title")) == ["The Locksmith's Widow"]
  expect tab.texts(css("#threats small"))
    == ["Avner Kedem · promised by May 2027", "No. 43, May 2027 → No. 44, August 2027"]
  tab.click("Accept anyway")
  expect tab.is_visible("The date promised for “The Locksmith's Widow” is now threatened.")
  tab.click("Desk")
  expect tab.texts(css("#threatened a")) == ["The Locksmith's Widow", "Snow in Ashdod"]

  tab.click("The Locksmith's Widow")
  pick_for(tab, "The Locksmith's Widow", "Change the promise…")
  tab.click("Promise by August 2027")
  tab.click("Save")
  tab.click("Desk")
  expect tab.texts(css("#threatened a")) == ["Snow in Ashdod"]
}

test "a translation is accepted but held, as the dialog warns" {
  tab = open_packet("Eli Navon")
  tab.click("Accept Geese")
  expect tab.has_text(css("dialog .alert"), "until its permission is recorded")
  tab.click("Accept")
  expect on_card(tab, "Geese", ".placement") == ["Held for permission"]
}

test "a story that's too long for every issue finds no place, and can still be accepted" {
  story = "The Long Winter"
  tab = open_tab("/")
  log_and_weigh(tab, story, "Olga Lind", "Fiction", 19)
  expect tab.texts(css(".choice"))[0] == "Promise no date Finds no place"
  expect tab.texts(css(".choice small"))[1..] == List.filled(5, "Can't be kept")
  expect tab.texts(css("#likely")) == ["In no planned issue Too long for any planned issue"]
  tab.click("Accept")
  expect on_card(tab, story, ".placement") == ["Too long for any planned issue"]
}

test "changing a promise after its letter has gone reminds the editor to tell the writer" {
  tab = open_tab("/issues")
  tab.click(snow)
  pick_for(tab, snow, "Change the promise…")
  expect tab.is_visible("The letter has gone, so you'll need to tell the writer about a new date.")
}

test "looking at the choices, or saving the same terms, changes nothing" {
  tab = open_packet("Almaz Tadesse")
  pick_for(tab, "Grandmother Counts in Amharic", "Change the promise…")
  tab.click("Promise by May 2027")
  tab.press("escape")
  pick_for(tab, "Grandmother Counts in Amharic", "Change the promise…")
  expect tab.is_checked("Promise no date")
  tab.click("Save")
  expect tab.is_disabled("Undo")
}

test "a poem that's withdrawn while the dialog is open isn't accepted" {
  (tab, other) = (open_packet("Miriam Azoulay"), open_packet("Miriam Azoulay"))
  tab.click("Accept Salt")
  pick_for(other, "Salt", "The writer withdrew it")
  expect is_outdated(tab)
  tab.press_in("Promise no date", "enter")
  expect on_card(tab, "Salt", "header .badge") == ["Withdrawn"]
}

const jellyfish = "Jellyfish Season"
const for_november = "Projected for No. 45, November 2027 · promised by November 2027"

test "a dialog that was left open doesn't erase the promise in another tab's letter" {
  (tab, other) = (open_packet("Shira Dagan"), open_packet("Shira Dagan"))
  for it in [tab, other] { it.click("Accept {jellyfish}") }
  for step in ["Promise by November 2027", "Accept", "Mark as sent to Shira Dagan"] {
    other.click(step)
  }

  tab.press_in("Promise no date", "enter")
  expect on_card(other, jellyfish, ".placement") == [for_november]
  expect is_outdated(tab)
}

test "a dialog that was left open doesn't erase a promise that another tab has changed" {
  stairwell = "A History of the Stairwell"
  (tab, other) = (open_tab("/issues"), open_tab("/issues"))
  for it in [tab, other] {
    it.click(stairwell)
    pick_for(it, stairwell, "Change the promise…")
  }

  other.click("Promise by November 2027")
  other.click("Save")
  tab.press_in("Promise no date", "enter")
  expect on_card(other, stairwell, ".placement") == [for_november]
  expect is_outdated(tab)
}

fn choose_november() -> BrowserTab {
  tab = open_packet("Shira Dagan")
  tab.click("Accept {jellyfish}")
  tab.click("Promise by November 2027")
  tab
}

test "a promise is still made after another tab has decided some other piece" {
  (tab, other) = (choose_november(), open_packet("Miriam Azoulay"))
  other.click("Decline Salt")
  tab.click("Accept")
  expect on_card(tab, jellyfish, ".placement") == [for_november]
}

test "a promise is still made after another tab has cut its issue's pages" {
  (tab, other) = (choose_november(), open_tab("/issues"))
  change_issue(other, 45, "Pages of fiction", "0")
  tab.click("Accept")
  expect on_card(tab, jellyfish, ".placement")
    == ["Projected for No. 44, August 2027 · promised by November 2027"]
}

test "a promise whose issue is canceled has to be chosen again, even if the issue comes back" {
  (tab, other) = (choose_november(), open_tab("/issues"))
  pick_for(other, "No. 45", "Cancel the issue")
  expect asks_again(tab)
  canceled = saved_text(other)
  tab.press_in("Promise no date", "enter")
  expect saved_text(tab) == canceled

  other.click("Undo")
  expect asks_again(tab)
  tab.click("Promise by November 2027")
  tab.click("Accept")
  expect on_card(tab, jellyfish, ".placement") == [for_november]
}

test "a promise has to be chosen again if another issue takes its month while the tab is frozen" {
  tab = choose_november()
  while_frozen(tab, elsewhere => {
    elsewhere.click("Issues")
    pick_for(elsewhere, "No. 45", "Cancel the issue")
    change_issue(elsewhere, 44, "Month", "November")
  })

  expect asks_again(tab)
}

test "the forecast follows a limit that the editor has changed" {
  tab = open_packet("Miriam Azoulay")
  tab.click("Settings")
  tab.type("Issues to sit out afterward", "4")
  tab.click("Save")
  tab.back()
  tab.click("Accept {ferry}")

  // She was in No. 41, so now she sits out Nos. 42 to 45.
  expect tab.texts(css("#likely")) == ["No. 46, February 2028 A wait of 11 months"]
  tab.click("Accept")
  expect on_card(tab, ferry, ".placement") == ["Projected for No. 46, February 2028"]
}

const snow = "Snow in Ashdod"
const all_clear = "This threatens no other promise."

fn weigh_the_dacha(pages: Int) -> BrowserTab {
  tab = open_tab("/")
  log_and_weigh(tab, "The Dacha", "Olga Lind", "Fiction", pages)
  tab
}

test "a promise that a missing permission would bring down is named before accepting" {
  tab = weigh_the_dacha(12)
  tab.click("Promise by August 2027")
  expect cost(tab) == "Threatens 1 promise"
  expect tab.texts(css("#likely strong")) == ["No. 44, August 2027"]
  expect tab.texts(css("#if-permitted h3")) == ["If the missing permissions come (1)"]
  expect tab.texts(css("#if-permitted .title")) == [snow]
  expect tab.texts(css("#if-permitted small")) == [
    "Vera Lisitskaya, tr. Lev Gurvich · promised by August 2027",
    "No. 44, August 2027 → No. 45, November 2027",
  ]
  expect tab.count(css("#threats")) == 0 and not tab.is_visible(all_clear)

  // The permission was only supposed.
  tab.click("Accept anyway")
  tab.click("Desk")
  expect tab.texts(css("#threatened small.danger")) == ["Held for permission"]
  tab.click("Issues")
  expect tab.texts(css("#left-out .title")) == [snow] and tab.count(css("a", text: snow)) == 1
  tab.click(snow)
  expect on_card(tab, snow, ".placement") == ["Held for permission, but promised by August 2027"]
}

test "both lists of threats are counted, and come before the other moves" {
  tab = weigh_the_dacha(12)
  tab.click("Promise by May 2027")
  expect cost(tab) == "Threatens 2 promises"
  expect tab.texts(css("#threats .title")) == ["The Locksmith's Widow"]
  expect tab.texts(css("#if-permitted .title")) == [snow]
  expect tab.texts(css(".outcome h3")).map(it => it.cut('(').0.trim()) == [
    "Promises that this would threaten",
    "If the missing permissions come",
    "Other pieces that would move",
  ]
}

test "a choice that leaves the translation its pages has no second list" {
  (pages, choice) =
    each((12, "Promise no date"), (12, "Promise by November 2027"), (8, "Promise by August 2027"))
  tab = weigh_the_dacha(pages)
  tab.click(choice)
  expect tab.count(css("#if-permitted")) == 0
  expect tab.is_visible(all_clear) and tab.is_visible("Accept")
}

test "one page too many for both stories is warned of" {
  tab = weigh_the_dacha(9)
  tab.click("Promise by August 2027")
  expect tab.texts(css("#if-permitted .title")) == [snow]
}

test "a promise that both forecasts threaten is listed once" {
  tab = open_packet("Shira Dagan")
  tab.click("Accept Jellyfish Season")
  tab.click("Promise by May 2027")
  expect cost(tab) == "Threatens 1 promise" and tab.count(css("#if-permitted")) == 0
}

test "a changed promise is judged a second time too" {
  tab = weigh_the_dacha(12)
  tab.click("Accept")
  pick_for(tab, "The Dacha", "Change the promise…")
  tab.click("Promise by August 2027")
  expect tab.texts(css("#if-permitted .title")) == [snow] and tab.is_visible("Save anyway")
}

test "the promise that's being made is listed if a permission would bring it down" {
  var register = Register()
  for when in ["2027-05", "2027-08"] { register.schedule.plan(an_issue(when, fiction: 10)) }

  tab = open_tab("/")
  put_register(tab, register)
  log_and_weigh(tab, "A", "Ada", "Fiction", 10)
  tab.click("Promise by May 2027")
  tab.click("Accept")
  log_and_weigh(tab, "T", "Tal", "Fiction", 10, translator: "Lev")
  tab.click("Promise by May 2027")
  tab.click("Accept anyway")

  log_and_weigh(tab, "B", "Ben", "Fiction", 10)
  tab.click("Promise by August 2027")
  expect tab.texts(css("#likely strong")) == ["No. 2, August 2027"]
  expect tab.texts(css("#if-permitted li"))
    == ["B Ben · promised by August 2027 No. 2, August 2027 → No room in the planned issues"]
  expect cost(tab) == "Threatens 1 promise"
  expect tab.is_visible("Accept anyway") and not tab.is_visible(all_clear)
}

fn bottom(box: BoundingBox) -> F64 { box.y + box.height }

fn weigh_jellyfish(width: Int, height: Int) -> BrowserTab {
  tab = open_packet("Shira Dagan")
  tab.resize(width, height)
  tab.click("Accept Jellyfish Season")
  wait(1s)
  tab
}

test "a laptop's window shows every move, and the choices stay under the pointer" {
  tab = weigh_jellyfish(1280, 800)
  places = tab.bounding_boxes(css(".choice"))
  tab.click("Promise by May 2027")
  expect tab.count(css("#moves li")) == 3
  expect bottom(tab.bounding_box(css("#standing"))) <= tab.bounding_box(css("dialog footer")).y
  expect bottom(tab.bounding_box(css("dialog footer"))) <= 800.0
  expect tab.bounding_boxes(css(".choice")) == places
}

// Whether a choice, a line of the outcome or the buttons end below what can be seen.
fn is_cut_off(tab: BrowserTab) -> Bool {
  (frame, buttons) = (tab.bounding_box(css("dialog")), tab.bounding_box(css("dialog footer")))
  lines = tab.bounding_boxes(css(".choice, .outcome > *"))
  bottom(buttons) > bottom(frame) or lines.any(line => bottom(line) > buttons.y)
}

test "in any window, the dialog shows all that it has, or fills the window and says that it scrolls" {
  set_time_limit(120s)
  (width, height) = each((1280, 1000), (1280, 640), (1024, 530), (844, 390), (390, 800))
  tab = weigh_jellyfish(width, height)
  for choice in ["Promise by May 2027", "Promise by November 2027", "Promise no date"] {
    tab.click(choice)
    wait(100ms)
    if is_cut_off(tab) {
      expect tab.is_visible("Scroll for more")
      expect tab.bounding_box(css("dialog")).height > F64(height - 48)
    }

    for part in [".choices", ".outcome"] {
      tab.scroll_by(css(part), 0.0, 2000.0)
      wait(1s)
    }

    expect not is_cut_off(tab) and not tab.is_visible("Scroll for more")
  }
}

test "another choice's threats aren't hidden by how far the last one's outcome was scrolled" {
  tab = weigh_jellyfish(1280, 580)
  top = tab.bounding_box(css("#likely")).y
  tab.click("Promise by November 2027")
  tab.scroll_by(css(".outcome"), 0.0, 2000.0)
  expect becomes_true(2s, () => tab.bounding_box(css("#likely")).y < top)
  wait(1s)
  tab.click("Promise by May 2027")
  expect tab.bounding_box(css("#likely")).y == top
}
