// Rules that every form has to keep, each tried on all of them.
import test_tabs { BrowserTab, css, open_tab }
import ./driving { saved_text }

with test_tabs

type Form = piece | packet | note | permission | verdicts | person | issue | settings

fn open_form(form: Form) -> BrowserTab {
  steps: List<Text> = match form {
    :piece => ["Almaz Tadesse", "More for Teff", "Correct the details…"]
    :packet => ["Michael Stern", "More for this packet", "Correct the sender or date…"]
    :note => ["Michael Stern", "Personal note…"]
    :permission => ["Eli Navon", "Record permission for Geese"]
    :verdicts => ["Miriam Azoulay", "Verdicts on Salt"]
    :person => ["Michael Stern", css("h1 a"), "Change details…"]
    :issue => ["Issues", "More for No. 43", "Change its pages or month…"]
    :settings => ["Settings"]
  }

  tab = open_tab("/")
  for step in steps { tab.click(step) }

  tab
}

// A field, and two things that could be typed in it.
data Typing { field: Text, mine: Text = "Mine", theirs: Text = "Theirs" }

fn text_in(field: Str) -> Typing { Typing { field } }
fn number_in(field: Str) -> Typing { Typing { field, mine: "5", theirs: "7" } }

fn typings(form: Form) -> List<Typing> {
  match form {
    :piece => [text_in("Title"), number_in("Pages"), text_in("Writer"), text_in("Translator")]
    :packet => [
      text_in("From"),
      Typing { field: "Received on", mine: "2027-01-01", theirs: "2027-01-02" },
    ]
    :note => [text_in("A paragraph to end the letter")]
    :permission => [text_in("Granted by")]
    :verdicts => [text_in("Dafna's comment"), text_in("Yoav's comment")]
    :person => [
      text_in("Name"),
      Typing { field: "Email address", mine: "mine@example.org", theirs: "theirs@example.org" },
    ]
    :issue => [text_in("Theme, if it has one"), number_in("Pages of poetry")]
    :settings => [text_in("Editor"), number_in("Issues to sit out afterward")]
  }
}

test "when two tabs have the same form open, neither loses what the other does" {
  form = each(Form.all)
  (tab, other) = (open_form(form), open_form(form))
  (mine, theirs) = (typings(form)[0], each(typings(form)))
  tab.type(mine.field, mine.mine)
  other.type(theirs.field, theirs.theirs)
  other.click("Save")
  expect tab.value(mine.field) == mine.mine

  saved = saved_text(other)
  if tab.is_enabled("Save") { tab.click("Save") }
  expect saved_text(tab) == saved
}

test "a form is saved after another tab has changed something else" {
  form = each(Form.all)
  (tab, other) = (open_form(form), open_tab("/"))
  typing = typings(form)[0]
  tab.type(typing.field, typing.mine)
  other.click("Shira Dagan")
  other.click("Decline Jellyfish Season")
  tab.click("Save")
  expect saved_text(tab).contains(`"Mine"`)
  expect other.texts(css("#tally")) == ["Received 7 February 2027 · 1 declined"]
}
