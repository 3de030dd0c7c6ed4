import test_tabs { css, open_tab, wait }

test "an unknown address leads back to the desk" with test_tabs {
  tab = open_tab("/nowhere")
  tab.click("Back to the desk")
  expect tab.is_visible("The desk")
}

test "a new magazine goes from an empty register to its first letter" with test_tabs {
  tab = open_tab("/")
  tab.click("start your own register")
  tab.click("Erase and start")
  tab.type("Name", "Gag")
  tab.click("Save")
  for screen in ["Packets", "Letters", "People", "Desk"] { tab.click(screen) }

  expect tab.texts(css(".count")) == ["0", "0", "0", "0", "0"]
  tab.click("Plan the next issues")
  tab.click("Plan an issue")
  tab.click("Save")
  tab.click("Desk")
  expect tab.texts(css(".wait")) == ["1 month", "1 month", "1 month", "1 month"]

  tab.click("Log a packet")
  tab.type("Writer", "Olga Lind")
  tab.type("Title 1", "Birches")
  tab.click("Log 1 piece")
  tab.click("Accept Birches")
  tab.click("Promise by April 2027")
  tab.click("Accept")
  expect tab.texts(css(".sheet"))[0]
    .ends_with("• “Birches”, to appear by April 2027 With best wishes, Gag")
}

test "clicking and typing at random breaks nothing" with test_tabs {
  set_time_limit(5m)
  open_tab(each("/", "/packets/new", "/packets/1", "/letters", "/issues", "/settings"))
    .run_random_steps(40)
}

test "every screen fits a phone" with test_tabs {
  set_time_limit(120s)
  tab = open_tab("/")
  tab.resize(375, 740)
  for link in [
    "Miriam Azoulay", "Packets", "Log a packet", "Letters", "Issues", "Queue", "People", "Settings",
    "Desk",
  ] {
    wait(1s)
    tab.click(link)
    expect not tab.overflows_horizontally(css("html"))
  }
}
