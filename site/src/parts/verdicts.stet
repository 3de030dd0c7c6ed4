// What the readers made of a piece. Their verdicts advise the editor, and never decide for her.
import ../rules/pieces { Piece, Verdict, Vote }
import ../store
import ./form_dialog { FormDialog }

pub view Verdicts(piece: Piece) {
  if piece.verdicts.is_empty() { return }
  <ul class="verdicts">
    for verdict in piece.verdicts {
      <li>
        <b class="vote vote-{verdict.vote.name}">{verdict.vote.label}</b>
        <div>
          <bdi>{verdict.reader}</bdi>
          if not verdict.note.is_empty() { " " <q dir="auto">{verdict.note}</q> }
        </div>
      </li>
    }
  </ul>
}

data Ballot { key reader: Text, vote: Vote?, note: Text }

// Someone who has left the readers still has a ballot if they gave a verdict.
fn ballots_for(piece: Piece) -> List<Ballot> {
  readers = Set.of(store.register.readers + piece.verdicts.map(verdict => verdict.reader))
  readers.keys().map(reader => {
    given = piece.verdicts.first_where(verdict => verdict.reader == reader)
    Ballot { reader, vote: given?.vote, note: given?.note else "" }
  })
}

pub view VerdictDialog(piece: Piece, on.close) {
  var ballots = ballots_for(piece)
  live unfinished = @ballots.first_where(it => it.vote is none and not it.note.is_blank())

  fn save() {
    id = piece.id
    verdicts = @ballots.filter_map(it => it.vote.map(vote => Verdict {
      reader: it.reader,
      vote,
      note: it.note.trim(),
    }))

    notice = "Recorded the verdicts on “{piece.title}”."
    if store.change(notice, it => it.amend(id, found => found.verdicts = copy verdicts)) {
      on.close()
    }
  }

  <FormDialog
    heading="Verdicts on “{piece.title}”"
    saved={piece.verdicts}
    can_submit={@unfinished is none}
    on.submit={save()}
    on.close={on.close()}
  >
    if @ballots.is_empty() {
      <p>"The magazine has no readers yet. Add them in Settings."</p>
    }
    for i, ballot in @ballots {
      <div class="ballot">
        <label>
          <bdi>{ballot.reader}</bdi>
          <select aria-label="{ballot.reader}'s verdict" value={edit @ballots[i].vote}>
            <option value="">"Not read"</option>
            for vote in Vote.all { <option value={vote.name}>{vote.label}</option> }
          </select>
        </label>
        <input
          dir="auto"
          aria-label="{ballot.reader}'s comment"
          placeholder="Comment"
          value={edit @ballots[i].note}
        />
      </div>
    }
    if @unfinished is some(ballot) {
      <p class="muted">"{ballot.reader}'s comment needs a verdict."</p>
    }
  </FormDialog>
}
