// What may lie over a forecast's threats. These need a layout, so they run in Chromium.
import json
import test_tabs { BoundingBox, BrowserTab, css, open_tab, wait }
import ../driving { choose_issue, pick_for, pin_to, put_text }
import ../rules/fixtures { day }
import ../rules/register { Register }
import ../sample

with test_tabs

const notice = "Pinned “My Father's Three Alphabets” to August 2027."

fn overlap(a: BoundingBox, b: BoundingBox) -> Bool {
  a.x < b.x + b.width and b.x < a.x + a.width and a.y < b.y + b.height and b.y < a.y + a.height
}

fn just_pinned(width: Int, height: Int) -> BrowserTab {
  tab = open_tab("/issues")
  tab.resize(width, height)
  pin_to(tab, "My Father's Three Alphabets", 44)
  expect tab.is_visible(notice)
  tab
}

fn threaten_the_widow(tab: BrowserTab) {
  tab.click("Pin A History of the Stairwell to an issue")
  choose_issue(tab, 43)
  wait(500ms)
  expect tab.texts(css("#threats .title")) == ["The Locksmith's Widow"]
}

test "on a phone, no notice covers the threat from a pin" {
  tab = just_pinned(390, 800)
  threaten_the_widow(tab)
  expect not tab.is_visible(css(".toast"))
  hint = tab.bounding_box(css("dialog > .more"))
  expect not tab.bounding_boxes(css("#threats li > div")).any(it => overlap(it, hint))

  // So it was hidden, and hadn't just run out.
  tab.press("escape")
  expect tab.is_visible(notice)
}

test "a warning stays off the dialog for accepting too, whichever way the phone is held" {
  (width, height) = each((390, 800), (844, 390))
  tab = just_pinned(width, height)
  threaten_the_widow(tab)
  tab.click("Pin anyway")
  tab.click("The Locksmith's Widow")
  expect tab.is_visible(css(".toast[data-kind=warning]"))
  pick_for(tab, "The Locksmith's Widow", "Change the promise…")
  expect tab.is_visible(css("dialog")) and not tab.is_visible(css(".toast"))
}

test "a refusal still shows on a phone, clear of the dialog" {
  (width, height) = each((390, 800), (320, 568), (844, 390))
  tab = just_pinned(width, height)
  threaten_the_widow(tab)
  unseen = json.encode(Register { ..sample.magazine(day("2027-03-01")), readers: ["Amos"] })
  put_text(tab, unseen, is_heard: false)
  tab.click("Pin anyway")
  wait(500ms)
  expect tab.is_visible("Another tab has changed the register. Look it over, and then try again.")
  refusal = tab.bounding_box(css(".toast[data-kind=error]"))
  expect not overlap(refusal, tab.bounding_box(css("dialog")))
  expect refusal.y + refusal.height <= F64(height)
}

test "a laptop still shows the notice" {
  tab = just_pinned(1280, 800)
  threaten_the_widow(tab)
  expect tab.is_visible(notice)
}
