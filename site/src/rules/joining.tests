import ./fixtures { a_piece, a_register, accepted, day, month }
import ./history { printed_lineups }
import ./office { Story }
import ./packets { SentLetter }
import ./press { go_to_press }

fn packet(id: Int, received_on: Str, pieces: [Piece], sender: Int = 1) -> Packet {
  Packet(PacketId(id), PersonId(sender), day(received_on), pieces)
}

fn holding(packets: [Packet]) -> Register { Register { ..a_register([a_piece(1)]), packets } }

// Joins packets 10 and 20, starting from each in turn.
fn join_either_way(edit register: Register) {
  (one, other) = each((10, 20), (20, 10))
  join(edit register, PacketId(one), PacketId(other))
}

test "the packet that was received first comes first, or else the one that was logged first" {
  (received_on, id, date, order) = each(
    ("2027-01-04", 20, "2027-01-04", [22, 21, 12, 11]),
    ("2027-01-05", 10, "2027-01-05", [12, 11, 22, 21]),
    ("2027-01-06", 10, "2027-01-05", [12, 11, 22, 21]),
  )
  var register = holding([
    packet(10, "2027-01-05", [a_piece(12), a_piece(11)]),
    packet(20, received_on, [a_piece(22), a_piece(21)]),
  ])
  join_either_way(edit register)
  expect register.packets == [packet(id, date, order.map(it => a_piece(it)))]
}

test "notes are kept in order with one blank line between, and a blank one adds nothing" {
  (earlier, later, expected) = each(
    ("One.", "Two.", "One.\n\nTwo."),
    ("One.\n\nMore.\n", "\nTwo. ", "One.\n\nMore.\n\nTwo."),
    ("Same.", "Same.", "Same.\n\nSame."),
    ("One.", " \n", "One."),
    ("\u{200f}", "Two.", "Two."),
    ("", "", ""),
  )
  var register =
    holding([packet(10, "2027-01-06", [a_piece(11)]), packet(20, "2027-01-05", [a_piece(21)])])
  register.packets[0].note = later
  register.packets[1].note = earlier
  join_either_way(edit register)
  expect register.packets.map(it => it.note) == [expected]
}

test "a packet isn't joined with another sender's, with itself or with one that has gone" {
  var register = holding([
    packet(10, "2027-01-05", [a_piece(11)]),
    packet(20, "2027-01-06", [a_piece(21)], sender: 2),
  ])
  expect join_either_way(edit register) fails Refusal.not_a_pair
  expect join(edit register, PacketId(10), PacketId(10)) fails Refusal.not_a_pair
  expect join(edit register, PacketId(10), PacketId(30)) fails Refusal.gone
}

test "a packet whose letter has gone isn't joined, whether it's the earlier or the later" {
  var register = holding([
    packet(10, "2027-01-05", [a_piece(11, status: :declined)]),
    packet(20, "2027-01-06", [a_piece(21, status: :declined)]),
  ])
  register.packets[each(0, 1)].mark_sent(SentLetter { sent_on: day("2027-02-01"), text: "No." })
  expect join_either_way(edit register) fails Refusal.letter_sent
}

test "packets that share a title aren't joined, however it's spaced or cased" {
  again = Piece { ..a_piece(22), title: each("Piece 11", "PIECE  11", "\u{200f}Piece 11") }
  var register = holding([
    packet(10, "2027-01-05", [a_piece(11, status: :withdrawn)]),
    packet(20, "2027-01-06", [a_piece(21), again]),
  ])
  expect join_either_way(edit register) fails Refusal.same_title
}

test "look-alike titles that were already saved in one packet don't stop a join" {
  var register = holding([
    packet(10, "2027-01-05", [a_piece(11), Piece { ..a_piece(12), title: "Piece  11" }]),
    packet(20, "2027-01-06", [a_piece(21)]),
  ])
  join_either_way(edit register)
  expect register.packets.map(it => it.pieces.size) == [3]
}

test "printed work whose letter hasn't gone is joined, and its issue stays as it was" {
  var register = holding([
    packet(10, "2027-01-05", [a_piece(11, status: accepted(1))]),
    packet(15, "2027-01-05", [a_piece(16, status: accepted(2))], sender: 2),
    packet(20, "2027-01-04", [a_piece(21, status: accepted(3))]),
  ])
  today = month("2027-01")
  go_to_press(edit register, Outlook(register, today).projection.lineups[0], today)
  printed = printed_lineups(register)
  join_either_way(edit register)
  expect printed_lineups(register) == printed and printed[0].pieces.size == 3
}

test "a sender's other packets are listed earliest first" {
  packets = [(10, "2027-01-07"), (20, "2027-01-06"), (30, "2027-01-05"), (40, "2027-01-07")].map(
    ((id, date)) => packet(id, date, [a_piece(id + 1)])
  )
  register = holding(packets + [packet(50, "2027-01-01", [a_piece(51)], sender: 2)])
  expect others_from_sender(register, packets[1]).map(it => Int(it.id)) == [30, 10, 40]
}

// The packets after a join, or none if it's refused. A story logs its packets in the register's
// order, and its titles differ plainly.
fn plain_join(packets: [Packet], one: Packet, other: Packet) -> List<Packet>? {
  pair = packets.filter(it => it == one or it == other).sorted_by(it => it.received_on)
  [first, second] = pair else return none
  if first.sender != second.sender or pair.any(it => it.stage() == :answered) { return none }
  if first.pieces.any(a => second.pieces.any(b => a.title == b.title)) { return none }
  var whole = copy first
  for piece in second.pieces { whole.add_piece(piece) }

  packets.filter(it => it != second).map(it => if it == first { whole } else { it })
}

test "whatever the editor has done, joining any two packets moves nothing" (story: Story) {
  office = story.played()
  (before, outlook) = (office.register, office.outlook())
  for one in before.packets {
    for other in before.packets {
      var after = copy before
      join(edit after, one.id, other.id) catch Refusal(_) {
        expect plain_join(before.packets, one, other) is none and after == before
        continue
      }

      expect after.packets == plain_join(before.packets, one, other)
      expect Register { ..after, packets: before.packets } == before
      now = Outlook(after, office.this_month)
      expect now.queue == outlook.queue and now.projection.lineups == outlook.projection.lineups
      expect now.queue.all(piece => now.prospect(piece) == outlook.prospect(piece))
      expect printed_lineups(after) == printed_lineups(before)
    }
  }
}
