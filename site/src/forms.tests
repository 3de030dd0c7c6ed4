// Rules that every form has to keep, each tried on all of them.
import test_tabs { BrowserTab, css, open_tab }
import ./driving { put_text, saved_text }
import ./every_form { Form, typings }

with test_tabs

fn editing_forms() -> List<Form> { Form.all.filter(form => not form.is_new) }

// Opens a form on the sample. It gets there by links, so that Back has somewhere to go.
fn open_form(form: Form) -> BrowserTab {
  (links, piece): (List<Text>, Str) = match form {
    :piece => (["Almaz Tadesse"], "Teff")
    :permission => (["Eli Navon"], "Geese")
    :verdicts => (["Miriam Azoulay"], "Salt")
    :packet | :note | :new_piece => (["Michael Stern"], "")
    :person => (["Michael Stern", css("h1 a")], "")
    :issue | :new_issue => (["Issues"], "")
    :settings => (["Settings"], "")
    :new_packet => (["Log a packet"], "")
  }

  tab = open_tab("/")
  for link in links { tab.click(link) }

  form.open_in(tab, piece, 43)
  tab
}

test "when two tabs have the same form open, neither loses what the other does" {
  form = each(editing_forms())
  (tab, other) = (open_form(form), open_form(form))
  (mine, theirs) = (typings(form)[0], each(typings(form)))
  tab.type(mine.field, mine.mine)
  other.type(theirs.field, theirs.theirs)
  other.click("Save")
  expect tab.value(mine.field) == mine.mine

  saved = saved_text(other)
  if tab.is_enabled("Save") { tab.click("Save") }
  expect saved_text(tab) == saved
}

test "a form is saved after another tab has changed something else" {
  form = each(editing_forms())
  (tab, other) = (open_form(form), open_tab("/"))
  typing = typings(form)[0]
  tab.type(typing.field, typing.mine)
  other.click("Shira Dagan")
  other.click("Decline Jellyfish Season")
  tab.click("Save")
  expect saved_text(tab).contains(`"Mine"`)
  expect other.texts(css("#tally")) == ["Received 7 February 2027 · 1 declined"]
}

test "Back and a reload both ask first, once any field has been typed in" {
  form = each(Form.all)
  (tab, typing) = (open_form(form), each(typings(form)))
  tab.type(typing.field, typing.mine)
  tab.back()
  tab.click("Stay")
  expect tab.value(typing.field) == typing.mine
  tab.reload()
  expect tab.browser_messages() == ["Leave site?"]
}

test "a form that's untouched, or has been saved, is left without a question" {
  form = each(Form.all)
  tab = open_form(form)
  if each(false, true) {
    typing = typings(form)[0]
    tab.type(typing.field, typing.mine)
    if form == :new_packet { tab.type("Writer", "Olga Lind") }
    tab.click(if form == :new_packet { "Log 1 piece" } else { "Save" })
  }

  address = tab.address()
  tab.back()
  expect tab.address() != address
}

test "a form keeps what was typed when its save is refused" {
  form = each(Form.all.filter(it => it != :new_packet))
  (tab, typing) = (open_form(form), typings(form)[0])
  tab.type(typing.field, typing.mine)
  put_text(tab, "damaged")
  tab.click("Save")
  expect tab.value(typing.field) == typing.mine
}

test "a form still asks before it's left while an earlier change is waiting to be saved" {
  tab = open_tab("/letters")
  tab.set_storage_full(true)
  tab.click("Mark as sent to Michael Stern")
  tab.click("Settings")
  tab.type("Editor", "Mine")
  tab.click("Desk")
  tab.click("Stay")
  expect tab.value("Editor") == "Mine"
  tab.click("Desk")
  tab.click("Leave")
  expect tab.is_visible("The desk")
}
