// Steps that the page tests share.
import json
import test_tabs { BrowserTab, css, open_tab }
import ./rules/register { Register }

// Opens the sample's packet from someone who's listed on the desk.
pub fn open_packet(sender: Str) -> BrowserTab {
  tab = open_tab("/")
  tab.click(sender)
  tab
}

// Logs a packet of one piece, and opens the dialog for accepting it.
pub fn log_and_weigh(
  tab: BrowserTab,
  title: Str,
  writer: Str,
  genre: Str,
  pages: Int,
  translator: Str = "",
) {
  tab.visit("/packets/new")
  tab.type("Writer", writer)
  tab.type("Translator", translator)
  tab.type("Title 1", title)
  tab.type("Genre 1", genre)
  tab.type("Pages 1", "{pages}")
  tab.click("Log 1 piece")
  tab.click("Accept {title}")
}

pub fn pick_for(tab: BrowserTab, subject: Str, item: Str) {
  tab.click("More for {subject}")
  tab.click(item)
}

// Gives the open packet another sender.
pub fn readdress(tab: BrowserTab, sender: Str) {
  pick_for(tab, "this packet", "Correct the sender or date…")
  tab.type("From", sender)
  tab.click("Save")
}

// Returns the texts that a selector finds in one piece's card.
pub fn on_card(tab: BrowserTab, title: Str, selector: Str) -> List<Text> {
  tab.texts(css("article[aria-label=\"{title}\"] {selector}"))
}

// The register as the browser has it, which is blank until the first change.
pub fn saved_text(tab: BrowserTab) -> Text { tab.stored(:unsent, "register") else "" }

// Saves this text as the register, as another tab would. A tab that's frozen doesn't hear of it.
pub fn put_text(tab: BrowserTab, text: Str, is_heard: Bool = true) {
  tab.store(:unsent, "register", text, is_heard: is_heard)
}

pub fn put_register(tab: BrowserTab, register: Register) { put_text(tab, json.encode(register)) }

pub fn choose_file(tab: BrowserTab, contents: [u8]) {
  tab.click("Restore a backup…")
  tab.add_file("backup.json", "application/json", contents)
  tab.type(css("input[type=file]"), "backup.json")
}

pub fn choose_issue(tab: BrowserTab, number: Int) {
  tab.click(css(".choice input[aria-label^=\"No. {number},\"]"))
}

// What the label of a forecast's chosen promise or pin says that it would cost.
pub fn cost(tab: BrowserTab) -> Text { tab.texts(css(".choice:has(:checked) small")).join(" ") }

// The titles in an issue on the Issues screen, or just those of one genre.
pub fn titles_in(tab: BrowserTab, number: Int, genre: Str? = none) -> List<Text> {
  section = genre.map(it => ".genre-{it}") else ""
  tab.texts(css("#issue-{number} {section} .title"))
}

// Pins a piece from the Issues screen, where that threatens no promise.
pub fn pin_to(tab: BrowserTab, title: Str, number: Int) {
  tab.click("Pin {title} to an issue")
  choose_issue(tab, number)
  tab.click("Pin")
}

// Changes one field of a planned issue, from the Issues screen.
pub fn change_issue(tab: BrowserTab, number: Int, field: Str, value: Str) {
  pick_for(tab, "No. {number}", "Change its pages or month…")
  tab.type(field, value)
  tab.click("Save")
}

// The button that saves the open dialog, whatever it reads.
pub fn save_button() -> Text { css("dialog footer button:last-child") }

// Whether the open dialog has no choice selected, asks for one, and can't be saved.
pub fn asks_again(tab: BrowserTab) -> Bool {
  tab.count(css("dialog [type=radio]:checked")) == 0
    and tab.count(css("dialog .alert"), showing: "Choose again.") == 1
    and tab.is_disabled(save_button())
}

// Does some steps in another browser, and then gives this tab all their changes at once, as it gets
// them when it wakes from being frozen.
pub fn while_frozen(tab: BrowserTab, steps: fn(BrowserTab)) {
  elsewhere = open_tab("/", browser: "another")
  steps(elsewhere)
  put_text(tab, saved_text(elsewhere))
}

// Whether the open dialog says that another tab has changed its subject, and can't be saved.
pub fn is_outdated(tab: BrowserTab) -> Bool {
  tab.count(css("dialog [role=alert]"), showing: "Another tab has changed this") == 1
    and tab.is_disabled(save_button())
}
