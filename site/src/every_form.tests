// Every form that has typing in it, for forms.tests and second_tab.tests to try.
import test_tabs { BrowserTab }
import ./driving { pick_for }

pub table Form | is_new: Bool {
  piece        | false
  packet       | false
  note         | false
  permission   | false
  verdicts     | false
  person       | false
  issue        | false
  settings     | false
  new_piece    | true
  new_packet   | true
  new_issue    | true
}

// Opens the form from the screen that it belongs to. Some forms are for a `piece` or an `issue`,
// and two are screens themselves.
pub fn Form.open_in(self, tab: BrowserTab, piece: Str, issue: Int) {
  match self {
    :piece => pick_for(tab, piece, "Correct the details…")
    :packet => pick_for(tab, "this packet", "Correct the sender or date…")
    :note => tab.click("Personal note…")
    :permission => tab.click("Record permission for {piece}")
    :verdicts => tab.click("Verdicts on {piece}")
    :person => tab.click("Change details…")
    :issue => pick_for(tab, "No. {issue}", "Change its pages or month…")
    :new_piece => pick_for(tab, "this packet", "Add a piece…")
    :new_issue => tab.click("Plan an issue")
    :settings | :new_packet => {}
  }
}

// A field, and two things that could be typed in it.
pub data Typing { field: Text, mine: Text = "Mine", theirs: Text = "Theirs" }

fn text_in(field: Str) -> Typing { Typing { field } }
fn number_in(field: Str) -> Typing { Typing { field, mine: "5", theirs: "7" } }

pub fn typings(form: Form) -> List<Typing> {
  match form {
    :piece | :new_piece => [
      text_in("Title"), number_in("Pages"), text_in("Writer"), text_in("Translator"),
    ]
    :packet => [
      text_in("From"),
      Typing { field: "Received on", mine: "2027-01-01", theirs: "2027-01-02" },
    ]
    :note => [text_in("A paragraph to end the letter")]
    :permission => [text_in("Granted by")]
    :verdicts => [text_in("Dafna's comment"), text_in("Yoav's comment")]
    :person => [
      text_in("Name"),
      Typing { field: "Email address", mine: "mine@example.org", theirs: "theirs@example.org" },
    ]
    :issue | :new_issue => [text_in("Theme, if it has one"), number_in("Pages of poetry")]
    :settings => [text_in("Editor"), number_in("Issues to sit out afterward")]
    :new_packet => [
      text_in("Title 1"), text_in("Writer"), text_in("Translator"), text_in("Email address"),
    ]
  }
}
