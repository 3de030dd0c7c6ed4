// What an open dialog makes of another tab's work, which is drawn from all that an editor can do.
import test_tabs { BrowserTab, css, open_tab }
import time { YearMonth }
import ./driving { choose_issue, is_outdated, pick_for, put_register, save_button, saved_text }
import ./every_form { Form, typings }
import ./rules/accepting
import ./rules/backup
import ./rules/fixtures { day, month }
import ./rules/intake { Entry }
import ./rules/issues { Issue }
import ./rules/office { Office, Step, Work }
import ./rules/packets { Packet, PacketId }
import ./rules/pieces { Piece, PieceId }
import ./rules/pins
import ./words

with test_tabs

type Deed = step(Step) | undo

// The register knows an issue only by its month, and Undo frees a packet's id for another. Here
// each has a tag, which says which it truly is.
data Version {
  office: Office,
  tags: Map<YearMonth, Int> = Map(),
  packet_tags: Map<PacketId, Int> = Map(),
}

type OtherTab { now: Version, earlier: List<Version> = [], deeds_done: Int = 0 }

fn OtherTab.carry_out(edit self, deed: Deed) {
  @deeds_done += 1
  :step(step) = deed else {
    if @earlier.pop() is some(version) { @now = version }
    return
  }

  before = copy @now
  if not @now.office.attempt(step) { return }
  @earlier.push(before)
  if step is :plan(months, _, replacing) {
    tag = if replacing is some(pick) { before.tags.get(before.office.planned(pick)) } else { none }
    @now.tags[@now.office.month_in(months)] = tag else @deeds_done
  }

  if step is :log(_) and @now.office.register.packets.last() is some(logged) {
    @now.packet_tags[logged.id] = @deeds_done
  }

  planned = @now.office.register.schedule.planned.map(it => it.month)
  @now.tags.retain((when, _) => planned.has(when))
}

fn OtherTab.save_for(self, tab: BrowserTab) { put_register(tab, @now.office.register) }

// The one packet at the start, and its pieces.
const packet = PacketId(1)
const undecided = PieceId(2)
const promised = PieceId(4)
const pinned = PieceId(5)

// Nos. 1 to 3 are planned for May, July and September 2027, and differ in nothing else.
fn small_magazine() -> OtherTab {
  var office = Office { this_month: month("2027-03") }
  entries = ["Undecided", "Promised", "Pinned"].map(title => Entry {
    title,
    genre: :poetry,
    pages: 1,
    writer: "ada",
  })

  _ = intake.log_packet(edit office.register, "ada", day("2027-01-05"), entries)
  var other = OtherTab { now: Version { office } }
  for months in [2, 4, 6] { other.carry_out(:step(:plan(months, 3, none))) }

  edit register = other.now.office.register
  accepting.accept(edit register, promised, month("2027-07"))
  accepting.accept(edit register, pinned, none)
  pins.pin(edit register, [pinned], month("2027-07"))
  other.earlier.clear()
  other
}

fn open_beside(other: OtherTab, address: Str) -> BrowserTab {
  tab = open_tab(address)
  other.save_for(tab)
  tab
}

table Dialog     | piece: PieceId | plain_choice: Str {
  accept         | undecided      | "Promise no date"
  promise        | promised       | "Promise no date"
  pinned_promise | pinned         | "Promise no date"
  pin            | promised       | "No pin"
  moved_pin      | pinned         | "No pin"
  whole_packet   | promised       | "No pin"
}

fn Dialog.is_for_pins(self) -> Bool { self is :pin | :moved_pin | :whole_packet }

fn Dialog.open_in(self, tab: BrowserTab) {
  title = if @piece == pinned { "Pinned" } else { "Promised" }
  match self {
    :accept => tab.click("Accept Undecided")
    :promise | :pinned_promise => pick_for(tab, title, "Change the promise…")
    else => pick_for(tab, title, "Pin to an issue…")
  }

  if self == :whole_packet { tab.click(css("dialog [type=checkbox]")) }
}

// The pieces that the dialog would save, which are none once its subject has gone.
fn Dialog.subject_in(self, version: Version) -> List<Piece> {
  holder = version.office.register.packet_of(@piece) else return []
  pieces = if @is_for_pins() { holder.accepted_pieces() } else { holder.pieces }
  if holder.id != packet or not pieces.any(it => it.id == @piece) { return [] }
  pieces.filter(it => self == :whole_packet or it.id == @piece)
}

// A pin is its issue's tag and its age.
data Settled { id: PieceId, decision: Text, promised_by: YearMonth?, pin: (Int?, Int)? }

fn Dialog.settled_in(self, version: Version) -> List<Settled> {
  @subject_in(version).map(piece => Settled {
    id: piece.id,
    decision: words.status_label(piece.status),
    promised_by: piece.promised_by(),
    pin: piece.pin().map(it => (version.tags.get(it.month), it.order)),
  })
}

test "a dialog is saved unless another tab has changed the decision, promise or pin that it saves" (
  dialog: Dialog,
  deeds: [Deed; 8],
) {
  var other = small_magazine()
  tab = open_beside(other, "/packets/1")
  dialog.open_in(tab)
  settled = dialog.settled_in(other.now)

  var has_changed = false
  for deed in deeds {
    other.carry_out(deed)
    other.save_for(tab)
    if dialog.subject_in(other.now).is_empty() {
      expect tab.count(css("dialog")) == 0
      return
    }

    if dialog.settled_in(other.now) != settled { has_changed = true }
    expect is_outdated(tab) == has_changed
  }

  tab.click(dialog.plain_choice)
  tab.press_in(dialog.plain_choice, "enter")
  saved = backup.read_register(saved_text(tab)) else panic("the page saves a sound register")
  if has_changed {
    expect saved == other.now.office.register
    return
  }

  var expected = copy other.now.office.register
  if dialog.is_for_pins() {
    pins.pin(edit expected, dialog.subject_in(other.now).map(it => it.id), none)
  } else {
    accepting.accept(edit expected, dialog.piece, none)
  }

  expect saved == expected and tab.count(css("dialog")) == 0
}

// July's issue is chosen for a promise or a pin, or a late packet for joining.
type Chosen = promise | issue | packet

const july = month("2027-07")
const late_packet = PacketId(6)

fn Chosen.choose_in(self, tab: BrowserTab) {
  match self {
    :promise => for step in ["Accept Undecided", "Promise by July 2027"] { tab.click(step) }
    :issue => {
      pick_for(tab, "Promised", "Pin to an issue…")
      choose_issue(tab, 2)
    }
    :packet => {
      pick_for(tab, "this packet", "Join with another packet…")
      tab.click(css("dialog input"))
    }
  }
}

// The tag of whatever is in the chosen thing's place.
fn Chosen.tag_in(self, version: Version) -> Int? {
  if self != :packet { return version.tags.get(july) }
  [one, other] = @looks_in(version).1 else return none
  if one.sender == other.sender { version.packet_tags.get(late_packet) } else { none }
}

fn Chosen.looks_in(self, version: Version) -> (List<Issue>, List<Packet>) {
  register = version.office.register
  if self != :packet {
    return (register.schedule.planned.filter(it => it.month == july), [])
  }

  ([], register.packets.filter(it => it.id == packet or it.id == late_packet))
}

test "a choice stays with what was chosen, and once that has gone nothing takes its place" (
  chosen: Chosen,
  deeds: [Deed; 8],
) {
  var other = small_magazine()
  late = Work { title: :dawn, genre: :poetry, length: 0, writer: :ada, translator: none }
  other.carry_out(:step(:log(late)))
  tab = open_beside(other, "/packets/1")
  chosen.choose_in(tab)
  (tag, looks) = (chosen.tag_in(other.now), chosen.looks_in(other.now))

  var has_gone = false, is_edited = false
  for deed in deeds {
    other.carry_out(deed)
    other.save_for(tab)
    if tab.count(css("dialog")) == 0 { return }
    if chosen.tag_in(other.now) != tag { has_gone = true }
    if chosen.looks_in(other.now) != looks { is_edited = true }

    // After an edit, the dialog may either keep the choice or ask again.
    selected = tab.texts(css("dialog label:has([type=radio]:checked)"))
    if has_gone {
      expect selected.is_empty() and tab.is_disabled(save_button())
    } else if not is_edited {
      expect selected is [label] and label.contains(if chosen == :packet { "dawn" } else { "July" })
    }
  }
}

// The small magazine owes no letter and has no translation, so it lacks those two forms.
type SmallForm = Form where it is not (:note | :permission)

table address_of(form: Form) -> Str {
  :person              => "/people/3"
  :issue or :new_issue => "/issues"
  :new_packet          => "/packets/new"
  :settings            => "/settings"
  else                 => "/packets/1"
}

fn has_subject(form: SmallForm, version: Version, issue_tag: Int?) -> Bool {
  register = version.office.register
  match form {
    :piece | :verdicts => register.packet_of(undecided)?.id == packet
    :packet | :new_piece => register.packets.any(it => it.id == packet)
    :person => register.people.any(it => Int(it.id) == 3)
    :issue => version.tags.any((_, tag) => tag == issue_tag)
    :new_issue | :new_packet | :settings => true
    :note | :permission => panic("the small magazine has no such form")
  }
}

fn expect_typing_to_be_kept(form: SmallForm, deeds: [Deed]) {
  var other = small_magazine()
  other.now.office.register.readers = ["Dafna"]
  tab = open_beside(other, address_of(form))
  form.open_in(tab, "Undecided", 2)
  field = typings(form)[0].field
  tab.type(field, "Mine")
  issue_tag = other.now.tags.get(july)
  for deed in deeds {
    other.carry_out(deed)
    other.save_for(tab)
    if not has_subject(form, other.now, issue_tag) { return }
    expect tab.value(field) == "Mine"
    if form == :issue and other.now.tags.get(july) != issue_tag { expect is_outdated(tab) }
  }
}

test "a form keeps its typing for as long as its subject is there" (
  form: SmallForm,
  deeds: [Deed; 8],
) {
  expect_typing_to_be_kept(form, deeds)
}

// Few deeds move this one issue, so its form gets draws of its own.
test "an issue's form can't be saved once the issue has left its month" (deeds: [Deed; 8]) {
  expect_typing_to_be_kept(:issue, deeds)
}
