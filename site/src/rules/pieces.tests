import ./fixtures { a_piece }

fn opinion_after(votes: [Vote]) -> Opinion {
  Piece { ..a_piece(1), verdicts: votes.map(vote => Verdict { reader: "Noa", vote }) }.opinion()
}

test "readers are split whenever a yes meets a no" {
  expect opinion_after([]) == :unread
  expect opinion_after([:maybe]) == :unsure
  expect opinion_after([:yes, :maybe]) == :in_favor
  expect opinion_after([:maybe, :no]) == :against
  expect opinion_after([:yes, :yes, :no]) == :split
}
