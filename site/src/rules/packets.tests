import ./fixtures { a_packet, a_piece, accepted, day }

fn a_letter() -> SentLetter { SentLetter { sent_on: day("2027-02-01"), text: "Dear poet" } }

test "a letter is owed only once the last piece is decided" {
  var packet = a_packet([a_piece(1), a_piece(2)])
  packet.set_status(PieceId(1), :withdrawn)
  expect packet.stage() == :reading
  expect packet.mark_sent(a_letter()) fails Refusal.still_reading

  packet.set_status(PieceId(2), :declined)
  expect packet.stage() == :letter_owed
  packet.set_status(PieceId(2), :reading)
  expect packet.stage() == :reading
}

test "a withdrawn piece can't be accepted" {
  var packet = a_packet([a_piece(1, status: :withdrawn)])
  expect packet.set_status(PieceId(1), accepted(0)) fails Refusal.wrong_status
  expect packet.set_status(PieceId(9), :declined) fails Refusal.gone
}

test "after the one letter, decisions stand, but an accepted piece can still be withdrawn" {
  var packet = a_packet([a_piece(1, status: accepted(0)), a_piece(2, status: :declined)])
  packet.mark_sent(a_letter())
  expect packet.mark_sent(a_letter()) fails Refusal.letter_sent
  expect packet.set_status(PieceId(2), :reading) fails Refusal.wrong_status
  expect packet.set_status(PieceId(1), :declined) fails Refusal.wrong_status

  packet.set_status(PieceId(1), :withdrawn)
  expect packet.stage() == :answered
}
