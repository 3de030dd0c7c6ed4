// Rules about the register as a whole, which are checked after each step of a drawn story.
import ./backup { read_backup }
import ./history { printed_lineups }
import ./intake
import ./office { Office, Step, Story }

// Calls `check` for each step that isn't refused, with the office before and after it.
fn for_each_change(story: Story, check: fn(Office, Step, Office)) {
  var office = Office {}
  for step in story.all_steps() {
    before = copy office
    if office.attempt(step) { check(before, step, office) }
  }
}

// If one didn't, its backup would be refused, or the next visit would open the sample instead.
test "every register that the editor can make reads back as it was saved" (story: Story) {
  for_each_change(story, (_, _, after) => {
    expect read_backup(json.encode(after.register)) == after.register
  })
}

test "no two people come to share a name, and no two pieces in a packet a title" (story: Story) {
  for_each_change(story, (_, _, after) => {
    people = after.register.people
    expect Set.of(people.map(it => it.name.lower_ascii())).size == people.size
    for packet in after.register.packets {
      expect Set.of(packet.pieces.map(it => it.title)).size == packet.pieces.size
    }
  })
}

test "the press prints just what was projected, and nothing else alters what's in print" (
  story: Story,
) {
  for_each_change(story, (before, step, after) => {
    (was, now) = (printed_lineups(before.register), printed_lineups(after.register))
    if step != :press {
      expect now == was
      return
    }

    shown = before.outlook().projection.lineups[0]
    expect now[..was.size] == was and now.size == was.size + 1
    expect (now[was.size].number, now[was.size].issue) == (shown.number, shown.issue)
    expect shown.pieces.all(it => it.pin() is none or it.pin()?.month == shown.issue.month)

    // What's left behind loses its pin, and may then take pages in the later issues.
    left_behind = before.pieces()
      .filter(it => it.pin()?.month == shown.issue.month and not shown.pieces.has(it))
    var unpinned = copy before
    for piece in left_behind { unpinned.register.set_pin(piece.id, none) }

    expect after.pieces() == unpinned.pieces().map(it => if shown.pieces.has(it) {
      Piece { ..it, status: :printed(shown.issue.month) }
    } else {
      it
    })

    if left_behind.is_empty() {
      expect after.outlook().projection.lineups == before.outlook().projection.lineups[1..]
    }
  })
}

test "pinning changes no letter, promise or place in the queue" (story: Story) {
  for_each_change(story, (before, step, after) => {
    if step is not :pin(_, _, _) { return }
    expect after.register.packets.map(it => (it.letter, after.register.letter_for(it)))
      == before.register.packets.map(it => (it.letter, before.register.letter_for(it)))
    expect after.register.backlog().map(it => (it.id, it.promised_by(), it.rank()))
      == before.register.backlog().map(it => (it.id, it.promised_by(), it.rank()))
  })
}

test "a permission lasts until it's removed, or the piece's people change" (story: Story) {
  for_each_change(story, (before, step, after) => {
    for now in after.pieces() {
      permission = now.translation?.permission
      was = before.pieces().first_where(it => it.id == now.id) else {
        expect permission is none
        continue
      }

      if step is :permit(pick, is_granted) and before.piece(pick) == now.id {
        expect (permission is not none) == (is_granted and now.translation is not none)
      } else if (now.writer, now.translation?.translator)
          == (was.writer, was.translation?.translator) {
        expect permission == was.translation?.permission
      } else {
        expect permission is none
      }
    }
  })
}

test "a correction is asked about exactly when it would drop a permission" (story: Story) {
  for_each_change(story, (before, step, after) => {
    :correct(pick, work) = step else return
    (was, now) = (permissions_in(before), permissions_in(after))
    expect intake.needs_consent(before.register, before.piece(pick), work.entry()) == (now < was)
  })
}

fn permissions_in(office: Office) -> Int {
  office.pieces().count(it => it.translation?.permission is not none)
}

// The claims about the projection take a piece's word for whose it is, and whether it's translated.
test "a piece is kept as it was entered or corrected" (story: Story) {
  for_each_change(story, (before, step, after) => {
    (:log(work) | :add(_, work) | :correct(_, work)) = step else return
    known = before.pieces().map(it => it.id)
    corrected = if step is :correct(pick, _) { some(before.piece(pick)) } else { none }
    [piece] = after.pieces().filter(it => it.id == corrected or not known.has(it.id)) else {
      panic("one piece is entered or corrected")
    }

    expect (piece.title, piece.genre) == (work.title.name, work.genre)
    expect piece.pages == work.length + 1
    expect after.register.person(piece.writer).name.lower_ascii() == work.writer.name
    expect piece.translation.map(it => after.register.person(it.translator).name.lower_ascii())
      == work.translator?.name
  })
}
