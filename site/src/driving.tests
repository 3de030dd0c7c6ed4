// Steps that the page tests share.
import test_tabs { BrowserTab, css, open_tab }

// Opens the sample's packet from someone who's listed on the desk.
pub fn open_packet(sender: Str) -> BrowserTab {
  tab = open_tab("/")
  tab.click(sender)
  tab
}

pub fn pick_for(tab: BrowserTab, subject: Str, item: Str) {
  tab.click("More for {subject}")
  tab.click(item)
}

// Returns the texts that a selector finds in one piece's card.
pub fn on_card(tab: BrowserTab, title: Str, selector: Str) -> List<Text> {
  tab.texts(css("article[aria-label=\"{title}\"] {selector}"))
}

// The register as the browser has it, which is blank until the first change.
pub fn saved_text(tab: BrowserTab) -> Text { tab.stored(:unsent, "register") else "" }

pub fn choose_file(tab: BrowserTab, contents: [u8]) {
  tab.click("Restore a backup…")
  tab.add_file("backup.json", "application/json", contents)
  tab.type(css("input[type=file]"), "backup.json")
}
