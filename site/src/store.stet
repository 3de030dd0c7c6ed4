// The page's state: the register, which is saved in the browser, its history and today's date.
import json
import locale
import storage
import time { Date }
import extra/undo
import widgets/toasts
import ./rules/backup
import ./rules/outlook { Outlook }
import ./rules/packets { Packet, Stage }
import ./rules/people { PersonId }
import ./rules/pieces { Piece }
import ./rules/refusals { Refusal }
import ./rules/register { Register }
import ./sample

// The register as it stood after the change that `notice` describes.
data Version { register: Register, notice: Text }

const saved_key = "register"

var history = undo.History<Version>.new(max_steps: 50)
var last_notice = ""

pub var today = local_today()

live saved = storage.slot(
  saved_key,
  sample.magazine(@today),
  from_text: backup.read_register,
  area: :unsent,
  shows_notice: false,
  on.outside_change: @history.clear(),
)

pub live register = @saved.value
pub live this_month = @today.year_month()
pub live outlook = Outlook(@register, @this_month)
pub live letters_owed = packets_at(:letter_owed)
pub live has_save_failed = @saved.has_failed
pub live is_unreadable = @saved.is_unreadable
pub live can_undo = @history.can_undo()
pub live can_redo = @history.can_redo()

fn local_today() -> Date {
  locale.local_date(Clock.now()) else panic("the device's date is in the calendar")
}

// A desk's tab may stay open for weeks.
task follow_the_date {
  loop {
    await sleep(1m)
    @today = local_today()
  }
}

pub fn name_of(person: PersonId) -> Text { @register.person(person).name }

// The number of the issue that a piece is pinned to.
pub fn pinned_number(piece: Piece) -> Int? { @register.schedule.number_of(try piece.pin()?.month) }

// The packet that has waited longest comes first.
pub fn packets_at(stage: Stage) -> List<Packet> {
  @register.packets
    .filter(packet => packet.stage() == stage)
    .sorted_by(packet => packet.received_on)
}

// Makes a change as one step that can be undone, and announces it. If the change is refused, this
// says why, leaves the register as it was and returns false.
pub fn change(notice: Str, make_change: pure fn(edit Register) fails Refusal) -> ignorable Bool {
  before = Version { register: @register, notice: @last_notice }
  already_threatened = @outlook.threatened().map(piece => piece.id)
  if not save(make_change) { return false }
  if @register == before.register { return true }
  @history.record(before)
  @last_notice = notice
  toasts.show(notice)
  warn_of(@outlook.threatened().filter(piece => not already_threatened.has(piece.id)))
  true
}

// The editor decides by what she's shown, and a frozen tab misses what others save. So no change is
// made to any other register than the one on the screen. Nor does the sample replace one that can't
// be read.
fn save(make_change: pure fn(edit Register) fails Refusal) -> Bool {
  shown = @register
  @saved.read_again()
  is_unread = @saved.is_unreadable
  @saved.change(it => {
    if is_unread { fail Refusal.unreadable }
    if it != shown { fail Refusal.out_of_date }
    make_change(edit it)
  }) catch refusal {
    toasts.show(refusal.message, kind: :error)
    return false
  }

  if @saved.has_failed {
    toasts.show("This browser couldn't save that.", kind: :error)
  }

  true
}

fn warn_of(threatened: [Piece]) {
  warning = match threatened {
    [] => return
    [piece] => "The date promised for “{piece.title}” is now threatened."
    else => "The dates promised for {threatened.size} pieces are now threatened."
  }

  toasts.show(warning, kind: :warning)
}

pub fn step_back() {
  var version = Version { register: @register, notice: @last_notice }
  if not @history.undo(edit version) { return }
  return_to(version, "Undone: {@last_notice}")
}

pub fn step_forward() {
  var version = Version { register: @register, notice: @last_notice }
  if not @history.redo(edit version) { return }
  return_to(version, "Redone: {version.notice}")
}

fn return_to(version: Version, announcement: Str) {
  if not save(it => it = copy version.register) { return }
  toasts.show(announcement)
  @last_notice = version.notice
}

// If the saved register can't be read, this is its text as it stands, for someone to mend.
pub fn backup_text() -> Text {
  if @saved.is_unreadable and Storage.get(:unsent, saved_key) is some(text) { return text }
  json.encode(@register)
}

// Does nothing if another tab has since put a sound register in its place.
pub fn discard_unreadable() {
  @saved.read_again()
  if @saved.is_unreadable { _ = Storage.set(:unsent, saved_key, none) }
  @saved.read_again()
}
