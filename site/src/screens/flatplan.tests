import test_tabs { BrowserTab, css, in_row, open_tab, wait }
import ../driving { change_issue, is_outdated, pick_for, titles_in }

with test_tabs

test "each issue shows its pieces, and a leaf for each page" {
  tab = open_tab("/issues")
  expect tab.texts(css("#issue-43 h3")) == [
    "Poetry 8 of 8 pages",
    "Fiction 14 of 18 pages",
    "Essays 10 of 12 pages",
    "Reviews 3 of 6 pages",
  ]
  expect tab.count(css("#issue-43 .leaf")) == 44
  expect tab.count(css("#issue-43 .set")) == 35 and tab.count(css("#issue-43 .opening")) == 6

  // Two of these writers were in No. 42, so they sit out the two issues before this one.
  expect titles_in(tab, 45) == [
    "Late Figs",
    "Psalm for a Water Heater",
    "A History of the Stairwell",
    "Reading on the Coastal Train",
  ]
  expect tab.texts(css("#left-out .title")) == ["Snow in Ashdod"]
}

test "cutting an allowance makes a promised story late" {
  tab = open_tab("/issues")
  pick_for(tab, "No. 43", "Change its pages or month…")
  tab.type("Pages of fiction", "")
  tab.click("Save")
  tab.type("Pages of fiction", "13")
  tab.click("Save")
  expect titles_in(tab, 43, genre: "fiction") == ["The Last Projectionist"]
  expect tab.texts(css("#issue-44 .genre-fiction .promise")) == ["Late: promised by May 2027"]
}

test "postponing an issue threatens all that was promised for it" {
  tab = open_tab("/issues")
  pick_for(tab, "No. 43", "Change its pages or month…")
  tab.type("Month", "August")
  tab.click("Save")
  expect tab.is_visible("Another issue is already planned for that month.")
  tab.type("Month", "June")
  tab.click("Save")
  expect tab.is_visible("The dates promised for 4 pieces are now threatened.")
  tab.click("Desk")
  expect tab.count(css("#threatened li")) == 5
}

test "a story that loses its issue finds a place in a new one" {
  tab = open_tab("/issues")
  for number in [47, 46] { pick_for(tab, "No. {number}", "Cancel the issue") }
  expect tab.texts(css("#left-out .placement")).last() == "No room in the planned issues"
  tab.click("Plan an issue")
  tab.click("Save")
  expect tab.texts(css("#issue-46 .month")) == ["February 2028"]
  expect titles_in(tab, 46) == ["The Last Projectionist"]
}

test "an issue goes to press as it was shown, with a warning about letters still owed" {
  tab = open_tab("/issues")
  planned = titles_in(tab, 43)
  tab.click("Send to press…")
  expect tab.is_visible("Send No. 43 to press with 6 pieces?")
  tab.click("Send to press")
  tab.click("Send to press…")
  expect tab.has_text(css("dialog"), "No letter has gone out yet about “מרפסת בחיפה”, “Grandmother")
  tab.click("Cancel")

  tab.click("Printed")
  expect tab.texts(css(".issue h2")) == ["No. 43", "No. 42", "No. 41"]
  expect titles_in(tab, 43).sorted() == planned.sorted()
  tab.click("Desk")
  expect tab.has_text(css("#backlog"), "· 10 accepted pieces waiting, 68 pages in all")
}

test "moving a story up the queue gives it the earlier issue" {
  tab = open_tab("/issues?show=queue")
  expect tab.texts(css(".queued"))[0]
    == "Reserve Duty 12-page story by Yonatan Peled No. 44, August 2027"
  tab.focus(in_row("A History of the Stairwell", css("button")))
  for key in ["space", "up", "up", "up", "up", "space"] { tab.press(key) }
  expect tab.texts(css(".queued .title"))[..2] == ["A History of the Stairwell", "Reserve Duty"]
  expect tab.texts(css(".queued .slot"))[..2] == ["No. 44, August 2027", "No. 45, November 2027"]
}

test "each genre gets the pages that were typed for it" {
  tab = open_tab("/issues")
  tab.click("Plan an issue")
  for at, genre in ["poetry", "fiction", "essays", "reviews"] {
    tab.type("Pages of {genre}", "{at}")
  }

  tab.click("Save")
  expect tab.texts(css("#issue-48 h3"))
    == ["Poetry 0 of 0 pages", "Fiction 0 of 1 page", "Essays 0 of 2 pages", "Reviews 0 of 3 pages"]
  tab.click("Desk")
  expect tab.texts(css(".genre-poetry .issue")).last() == "0 of 0"
}

test "an issue that misses its month is overdue, and its promises are late" {
  in_march = open_tab("/letters")
  in_march.click("Mark as sent to Michael Stern")
  in_march.close()
  wait(24h * 95)
  in_june = open_tab("/issues")
  expect in_june.texts(css(".issue:has(.badge.danger) h2")) == ["No. 43"]
  expect in_june.count(css(".promise"), showing: "Late") == 4
}

test "an issue isn't printed if another tab withdraws one of its pieces in the meantime" {
  (tab, other) = (open_tab("/issues"), open_tab("/issues"))
  tab.click("Send to press…")
  other.click("Hamsin")
  pick_for(other, "Hamsin", "The writer withdrew it")
  tab.click("Send to press")
  expect tab.is_visible("That issue has just changed. Look it over again before it goes to press.")
  tab.click("Printed")
  expect tab.texts(css(".issue h2")) == ["No. 42", "No. 41"]
}

test "an issue's form keeps its typing when another tab moves the issue, and can't be saved" {
  (tab, other) = (open_tab("/issues"), open_tab("/issues"))
  theme = "Theme, if it has one"
  pick_for(tab, "No. 44", "Change its pages or month…")
  tab.type(theme, "Exile")
  change_issue(other, 44, "Month", "September")
  expect is_outdated(tab) and tab.value(theme) == "Exile"
  tab.press_in(theme, "enter")
  expect other.texts(css("#issue-44 :is(.month, .theme)")) == ["September 2027", "Mother Tongues"]
}

test "an issue's form isn't saved over an issue just like it that takes its month" {
  (tab, other) = (open_tab("/issues"), open_tab("/issues"))
  other.click("Plan an issue")
  other.click("Save")
  pick_for(tab, "No. 47", "Change its pages or month…")
  change_issue(other, 47, "Month", "June")
  change_issue(other, 48, "Month", "May")
  expect is_outdated(tab)
}

test "an issue's form can't be saved once another tab prints or cancels it, even after Undo" {
  (tab, other) = (open_tab("/issues"), open_tab("/issues"))
  theme = "Theme, if it has one"
  pick_for(tab, "No. 43", "Change its pages or month…")
  tab.type(theme, "Exile")
  for step in each(["Send to press…", "Send to press"], ["More for No. 43", "Cancel the issue"]) {
    other.click(step)
  }

  expect is_outdated(tab) and tab.value(theme) == "Exile"
  other.click("Undo")
  expect is_outdated(tab) and tab.value(theme) == "Exile"
}
