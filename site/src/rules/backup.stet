// Reads a saved register, which may have been damaged or changed by hand. Its types check each
// part, and this checks that the parts agree with each other.
import json
import unicode
import ./pieces { Piece }
import ./register { Register }

pub fn read_register(text: Str) -> Register? {
  register = try json.try_decode<Register>(text)
  pieces = register.pieces_where(_ => true)
  is_sound = has_sound_ids(register, pieces)
    and has_everyone(register, pieces)
    and has_sound_issues(register, pieces)
  if is_sound and pieces.all(has_one_verdict_each) { register } else { none }
}

// A file also has to keep the forms' rules about names and titles, and leave numbers to count on
// with. What this browser has saved isn't held to those, since it's better to show a repeated name
// than to hide the whole register.
pub fn read_backup(text: Str) -> Register? {
  register = try read_register(text)
  is_clear = are_clear(register.people.map(person => person.name))
    and register.packets.all(packet => are_clear(packet.pieces.map(piece => piece.title)))
  if is_clear and has_numbers_to_spare(register) { register } else { none }
}

// Each is one line, and no two are the same. Unlike the forms, this lets two merely look the same,
// since the page itself may have saved such a pair.
fn are_clear(names: [Text]) -> Bool {
  names.all(name => not name.is_blank() and not name.has('\n'))
    and Set.of(names.map(name => unicode.name_key(name))).size == names.size
}

// Ids, ranks and the pins' orders go up or down by one for each piece, so no editor's work comes
// near this, or gets from here to the end of an Int.
const largest_number = 1_000_000_000_000_000

fn has_numbers_to_spare(register: Register) -> Bool {
  pieces = register.backlog()
  numbers = pieces.map(piece => piece.rank()) + pieces.filter_map(piece => piece.pin()?.order)
  register.last_id <= largest_number and numbers.all(it => -largest_number <= it <= largest_number)
}

fn has_sound_ids(register: Register, pieces: [Piece]) -> Bool {
  var ids = register.people.map(person => Int(person.id))
  ids += register.packets.map(packet => Int(packet.id))
  ids += pieces.map(piece => Int(piece.id))
  register.last_id >= 0
    and Set.of(ids).size == ids.size
    and ids.all(id => 1 <= id <= register.last_id)
}

fn has_everyone(register: Register, pieces: [Piece]) -> Bool {
  known = Set.of(register.people.map(person => person.id))
  named = register.packets.map(packet => packet.sender) + pieces.flat_map(piece => piece.people())
  named.all(id => known.has(id))
}

fn has_sound_issues(register: Register, pieces: [Piece]) -> Bool {
  printed = register.schedule.printed.map(issue => issue.month)
  planned = register.schedule.planned.map(issue => issue.month)
  not pieces.any(piece => piece.status is :printed(month) and not printed.has(month))
    and not pieces.any(piece => piece.pin() is some(pin) and not planned.has(pin.month))
}

fn has_one_verdict_each(piece: Piece) -> Bool {
  Set.of(piece.verdicts.map(verdict => verdict.reader)).size == piece.verdicts.size
}
