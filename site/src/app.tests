import test_tabs { css, open_tab, wait }
import ./driving { cost }

test "an unknown address leads back to the desk" with test_tabs {
  tab = open_tab("/nowhere")
  tab.click("Back to the desk")
  expect tab.is_visible("The desk")
}

test "a new magazine goes from an empty register to its first letter" with test_tabs {
  tab = open_tab("/")
  tab.click("start your own register")
  tab.click("Erase and start")
  tab.type("Name", "Gag")
  tab.click("Save")
  for screen in ["Packets", "Letters", "People", "Desk"] { tab.click(screen) }

  expect tab.texts(css(".count")) == ["0", "0", "0", "0", "0"]
  tab.click("Plan the next issues")
  tab.click("Plan an issue")
  tab.click("Save")
  tab.click("Desk")
  expect tab.texts(css(".wait")) == ["1 month", "1 month", "1 month", "1 month"]

  tab.click("Log a packet")
  tab.type("Writer", "Olga Lind")
  tab.type("Title 1", "Birches")
  tab.click("Log 1 piece")
  tab.click("Accept Birches")
  tab.click("Promise by April 2027")
  tab.click("Accept")
  expect tab.texts(css(".sheet"))[0]
    .ends_with("• “Birches”, to appear by April 2027 With best wishes, Gag")
}

test "README.md's example runs as it's shown, on any day" with test_tabs {
  // These lead to 1 March and 31 December 2027, and to 1 January and 29 February 2028.
  wait(24h * each(0, 305, 306, 365))
  tab = open_tab("/")
  tab.click(css("#reading a", text: "Shira Dagan"))
  tab.click("Accept Jellyfish Season")
  expect tab.is_checked("Promise no date") and cost(tab) == "Moves nothing else"
  expect tab.has_text(css("#likely"), "No. 44")
    and tab.has_text(css("#likely"), "A wait of 5 months")

  months = tab.texts(css(".choice b")).map(it => it.replace("Promise by ", ""))
  (sooner, later) = (months[1], months[2])
  tab.click("Promise by {sooner}")
  expect cost(tab) == "Threatens 1 promise" and tab.is_visible("Accept anyway")
  expect tab.texts(css("#likely strong")) == ["No. 43, {sooner}"]
  expect tab.texts(css("#threats li")) == [
    "The Locksmith's Widow Avner Kedem · promised by {sooner} No. 43, {sooner} → No. 44, {later}",
  ]

  tab.click("Promise by {later}")
  expect tab.is_visible("This threatens no other promise.")
  tab.click("Accept")
  expect tab.texts(css(".placement")) == ["Projected for No. 44, {later} · promised by {later}"]
  tab.click("Copy")
  letter = tab.copied() else panic("nothing was copied")
  expect letter.starts_with("Dear Shira Dagan,")
  expect letter.contains("We are delighted to accept:\n• “Jellyfish Season”, to appear by {later}")

  tab.click("Mark as sent to Shira Dagan")
  sent = tab.texts(css(".letter .status"))
  tab.click("Desk")
  today = tab.texts(css("#backlog"))[0].cut_text(" · ").0
  expect sent == ["Sent {today}"] and not tab.has_text(css("#owed"), "Shira Dagan")
}

test "clicking and typing at random breaks nothing" with test_tabs {
  set_time_limit(5m)
  open_tab(each("/", "/packets/new", "/packets/1", "/letters", "/issues", "/settings"))
    .run_random_steps(40)
}

test "every screen fits a phone" with test_tabs {
  set_time_limit(120s)
  tab = open_tab("/")
  tab.resize(375, 740)
  for link in [
    "Miriam Azoulay", "Packets", "Log a packet", "Letters", "Issues", "Queue", "People", "Settings",
    "Desk",
  ] {
    wait(1s)
    tab.click(link)
    expect not tab.overflows_horizontally(css("html"))
  }
}
