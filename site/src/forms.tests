// Rules that every form has to keep, each tried on all of them.
import test_tabs { BrowserTab, css, open_tab }
import ./driving { put_text, saved_text }

with test_tabs

table Form   | is_new: Bool {
  piece      | false
  packet     | false
  note       | false
  permission | false
  verdicts   | false
  person     | false
  issue      | false
  settings   | false
  new_piece  | true
  new_packet | true
  new_issue  | true
}

fn editing_forms() -> List<Form> { Form.all.filter(form => not form.is_new) }

fn open_form(form: Form) -> BrowserTab {
  steps: List<Text> = match form {
    :piece => ["Almaz Tadesse", "More for Teff", "Correct the details…"]
    :packet => ["Michael Stern", "More for this packet", "Correct the sender or date…"]
    :note => ["Michael Stern", "Personal note…"]
    :permission => ["Eli Navon", "Record permission for Geese"]
    :verdicts => ["Miriam Azoulay", "Verdicts on Salt"]
    :person => ["Michael Stern", css("h1 a"), "Change details…"]
    :issue => ["Issues", "More for No. 43", "Change its pages or month…"]
    :settings => ["Settings"]
    :new_piece => ["Michael Stern", "More for this packet", "Add a piece…"]
    :new_packet => ["Log a packet"]
    :new_issue => ["Issues", "Plan an issue"]
  }

  tab = open_tab("/")
  for step in steps { tab.click(step) }

  tab
}

// A field, and two things that could be typed in it.
data Typing { field: Text, mine: Text = "Mine", theirs: Text = "Theirs" }

fn text_in(field: Str) -> Typing { Typing { field } }
fn number_in(field: Str) -> Typing { Typing { field, mine: "5", theirs: "7" } }

fn typings(form: Form) -> List<Typing> {
  match form {
    :piece | :new_piece => [
      text_in("Title"), number_in("Pages"), text_in("Writer"), text_in("Translator"),
    ]
    :packet => [
      text_in("From"),
      Typing { field: "Received on", mine: "2027-01-01", theirs: "2027-01-02" },
    ]
    :note => [text_in("A paragraph to end the letter")]
    :permission => [text_in("Granted by")]
    :verdicts => [text_in("Dafna's comment"), text_in("Yoav's comment")]
    :person => [
      text_in("Name"),
      Typing { field: "Email address", mine: "mine@example.org", theirs: "theirs@example.org" },
    ]
    :issue | :new_issue => [text_in("Theme, if it has one"), number_in("Pages of poetry")]
    :settings => [text_in("Editor"), number_in("Issues to sit out afterward")]
    :new_packet => [
      text_in("Title 1"), text_in("Writer"), text_in("Translator"), text_in("Email address"),
    ]
  }
}

test "when two tabs have the same form open, neither loses what the other does" {
  form = each(editing_forms())
  (tab, other) = (open_form(form), open_form(form))
  (mine, theirs) = (typings(form)[0], each(typings(form)))
  tab.type(mine.field, mine.mine)
  other.type(theirs.field, theirs.theirs)
  other.click("Save")
  expect tab.value(mine.field) == mine.mine

  saved = saved_text(other)
  if tab.is_enabled("Save") { tab.click("Save") }
  expect saved_text(tab) == saved
}

test "a form is saved after another tab has changed something else" {
  form = each(editing_forms())
  (tab, other) = (open_form(form), open_tab("/"))
  typing = typings(form)[0]
  tab.type(typing.field, typing.mine)
  other.click("Shira Dagan")
  other.click("Decline Jellyfish Season")
  tab.click("Save")
  expect saved_text(tab).contains(`"Mine"`)
  expect other.texts(css("#tally")) == ["Received 7 February 2027 · 1 declined"]
}

test "Back and a reload both ask first, once any field has been typed in" {
  form = each(Form.all)
  (tab, typing) = (open_form(form), each(typings(form)))
  tab.type(typing.field, typing.mine)
  tab.back()
  tab.click("Stay")
  expect tab.value(typing.field) == typing.mine
  tab.reload()
  expect tab.browser_messages() == ["Leave site?"]
}

test "a form that's untouched, or has been saved, is left without a question" {
  form = each(Form.all)
  tab = open_form(form)
  if each(false, true) {
    typing = typings(form)[0]
    tab.type(typing.field, typing.mine)
    if form == :new_packet { tab.type("Writer", "Olga Lind") }
    tab.click(if form == :new_packet { "Log 1 piece" } else { "Save" })
  }

  address = tab.address()
  tab.back()
  expect tab.address() != address
}

test "a form keeps what was typed when its save is refused" {
  form = each(Form.all.filter(it => it != :new_packet))
  (tab, typing) = (open_form(form), typings(form)[0])
  tab.type(typing.field, typing.mine)
  put_text(tab, "damaged")
  tab.click("Save")
  expect tab.value(typing.field) == typing.mine
}

test "a form still asks before it's left while an earlier change is waiting to be saved" {
  tab = open_tab("/letters")
  tab.set_storage_full(true)
  tab.click("Mark as sent to Michael Stern")
  tab.click("Settings")
  tab.type("Editor", "Mine")
  tab.click("Desk")
  tab.click("Stay")
  expect tab.value("Editor") == "Mine"
  tab.click("Desk")
  tab.click("Leave")
  expect tab.is_visible("The desk")
}
