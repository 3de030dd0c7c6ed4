// Reads a saved register, which may have been damaged or changed by hand. Its types check each
// part, and this checks that the parts agree with each other.
import json
import unicode
import ./pieces { Piece }
import ./register { Register }

pub fn read_register(text: Str) -> Register? {
  register = try json.try_decode<Register>(text)
  pieces = register.pieces_where(_ => true)
  is_sound = has_sound_ids(register, pieces)
    and has_everyone(register, pieces)
    and has_sound_issues(register, pieces)
  if is_sound and pieces.all(has_one_verdict_each) { register } else { none }
}

// A file also has to keep the forms' rules about names and titles. What this browser has saved
// isn't held to those, since it's better to show a repeated name than to hide the whole register.
pub fn read_backup(text: Str) -> Register? {
  register = try read_register(text)
  is_clear = are_distinct(register.people.map(person => person.name))
    and register.packets.all(packet => are_distinct(packet.pieces.map(piece => piece.title)))
  if is_clear { register } else { none }
}

// This is less strict than the forms, so that a backup isn't refused for two names that only look
// the same. The page has made such backups.
fn are_distinct(names: [Text]) -> Bool {
  Set.of(names.map(name => unicode.name_key(name))).size == names.size
}

fn has_sound_ids(register: Register, pieces: [Piece]) -> Bool {
  var ids = register.people.map(person => Int(person.id))
  ids += register.packets.map(packet => Int(packet.id))
  ids += pieces.map(piece => Int(piece.id))
  register.last_id >= 0
    and Set.of(ids).size == ids.size
    and ids.all(id => 1 <= id <= register.last_id)
}

fn has_everyone(register: Register, pieces: [Piece]) -> Bool {
  known = Set.of(register.people.map(person => person.id))
  named = register.packets.map(packet => packet.sender) + pieces.flat_map(piece => piece.people())
  named.all(id => known.has(id))
}

fn has_sound_issues(register: Register, pieces: [Piece]) -> Bool {
  printed = register.schedule.printed.map(issue => issue.month)
  not pieces.any(piece => piece.status is :printed(month) and not printed.has(month))
}

fn has_one_verdict_each(piece: Piece) -> Bool {
  Set.of(piece.verdicts.map(verdict => verdict.reader)).size == piece.verdicts.size
}
