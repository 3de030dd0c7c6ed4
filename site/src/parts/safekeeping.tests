import test_tabs { BrowserTab, css, open_tab }
import ../driving { choose_file, open_packet, put_text, saved_text }

with test_tabs

test "a backup brings back a register that was erased" {
  tab = open_packet("Shira Dagan")
  tab.click("Decline Jellyfish Season")
  tab.click("Settings")
  tab.click("Download a backup")
  tab.click("Start an empty register…")
  tab.click("Erase and start")
  expect tab.value("Name") == "The Magazine"
  choose_file(tab, tab.downloads()[0].body)
  expect tab.is_visible("The backup has 19 packets.")
  tab.click("Restore")
  tab.click("Letters")
  expect tab.count(css(".sheet")) == 4
}

test "some other file changes nothing" {
  tab = open_tab("/settings")
  choose_file(tab, each(`{}`, "", "Dear editor"))
  expect tab.is_visible("That file isn't a sound backup, so nothing was changed.")
  expect tab.is_disabled("Undo")
}

test "a backup whose letter would name two pieces alike is refused" {
  tab = open_tab("/settings")
  tab.click("Download a backup")
  choose_file(tab, tab.downloads()[0].text().replace("Small Hours", "Salt"))
  expect tab.is_visible("That file isn't a sound backup, so nothing was changed.")
}

test "changes that can't be saved can still be downloaded" {
  tab = open_packet("Michael Stern")
  tab.set_storage_full(true)
  tab.click("Mark as sent to Michael Stern")
  tab.click("Download them")
  expect tab.downloads()[0].text().contains("Dear Michael Stern")
}

test "a change that couldn't be saved is announced as such, and a reload asks first" {
  tab = open_packet("Shira Dagan")
  tab.set_storage_full(true)
  tab.click("Decline Jellyfish Season")
  tab.click("Letters")
  expect tab.count(css(".sheet")) == 4
  expect tab.has_text(css(".toast"), "couldn't save")
  tab.reload()
  expect tab.browser_messages() == ["Leave site?"]
}

test "the page says so if what's saved can't be read" {
  tab = open_tab("/")
  put_text(tab, "damaged")
  tab.reload()
  expect tab.has_text(css(".alert"), "couldn't be read")
}

test "trying the sample doesn't put it in place of a register that can't be read" {
  tab = open_tab("/letters")
  put_text(tab, "ten years of packets")
  tab.click("Mark as sent to Michael Stern")
  expect saved_text(tab) == "ten years of packets"
  expect tab.has_text(css(".alert"), "couldn't be read")
}

test "the backup of a register that can't be read is its text, and not the sample" {
  tab = open_tab("/settings")
  put_text(tab, "ten years of packets")
  tab.click("Download a backup")
  expect tab.downloads()[0].text() == "ten years of packets"
}

test "a register that can't be read is downloaded and discarded, and then a backup is restored" {
  tab = open_tab("/settings")
  tab.click("Download a backup")
  put_text(tab, "damaged")
  tab.click("Download it")
  expect tab.downloads()[1].text() == "damaged"
  tab.click("discard it")
  tab.click("Cancel")
  expect saved_text(tab) == "damaged"

  tab.click("discard it")
  tab.click("Discard")
  choose_file(tab, tab.downloads()[0].text().replace("Mirpeset", "Gag"))
  tab.click("Restore")
  tab.reload()
  expect tab.value("Name") == "Gag" and tab.count(css(".alert")) == 0
}

test "discarding spares a sound register that another tab has saved in the meantime" {
  tab = open_tab("/settings")
  put_text(tab, "damaged")
  tab.click("discard it")
  put_text(tab, `{"last_id":0}`, is_heard: each(true, false))
  tab.click("Discard")
  expect saved_text(tab) == `{"last_id":0}`
}
