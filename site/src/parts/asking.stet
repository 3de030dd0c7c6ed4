// The changes that ask the editor first if they would lose something, and the questions they ask.
import widgets/dialog
import ../rules/dates { day_text, month_text }
import ../rules/intake { Consent, Entry, correct_piece }
import ../rules/packets { Packet }
import ../rules/pieces { Piece, PieceId }
import ../rules/pins { cancel_issue }
import ../rules/projection { Lineup }
import ../store
import ../words

// Each holds its subject as the editor was shown it, so that the rules can refuse the change if
// another tab alters that while she's being asked.
pub type Deed =
  | delete_packet(Packet)
  | remove_piece(Piece)
  | cancel_issue(Lineup, pinned: List<Piece>)
  | correct_piece(PieceId, Entry, Consent?)

data Question { title: Text, detail: Text, accept: Text, decline: Text? = none }

// Carries a deed out, after a yes if it needs one, and then calls `on.done` unless it was refused.
// The deed can't be left to a handler, since app.stet's claims only count a yes in the same task.
pub helper asking_first(on.done) {
  var asking: (Deed, Question)? = none

  pub fn attempt(deed: Deed) {
    if question_about(deed) is some(question) {
      @asking = (deed, question)
    } else if carry_out(deed) {
      on.done()
    }
  }

  // Unlike an action, a task stops with its view, so the question closes if its subject goes.
  task wait_for_answer {
    run while @asking is some((deed, question))

    is_yes = await dialog.confirm(
      question.title,
      question.detail,
      accept: question.accept,
      decline: question.decline,
      is_destructive: true,
    )

    if is_yes and carry_out(deed) { await on.done() }
    @asking = none
  }
}

fn carry_out(deed: Deed) -> Bool {
  match deed {
    :delete_packet(shown) => {
      // If another tab has removed the sender, it has changed the packet, and this is refused.
      sender = store.register.people.first_where(it => it.id == shown.sender)?.name else ""
      store.change("Deleted the packet from {sender}.", it => it.remove_packet(shown))
    }
    :remove_piece(shown) => store.change("Removed “{shown.title}”.", it => it.remove_piece(shown))
    :cancel_issue(lineup, pinned) => store.change(
      "Canceled the issue for {month_text(lineup.issue.month)}.",
      it => cancel_issue(edit it, lineup.issue, pinned),
    )
    :correct_piece(id, entry, consent) => store.change(
      "Corrected “{entry.title}”.",
      it => correct_piece(edit it, id, entry, consent: consent),
    )
  }
}

// Returns none if there's nothing to ask.
fn question_about(deed: Deed) -> Question? {
  match deed {
    :delete_packet(shown) if shown.asks_before_deleting() => Question {
      title: "Delete the packet from {store.name_of(shown.sender)}?",
      detail: losses(shown),
      accept: "Yes, delete it",
    }
    :remove_piece(shown) if shown.status is :accepted(_) => Question {
      title: "Remove “{shown.title}” from the packet?",
      detail: commitments(shown),
      accept: "Yes, remove it",
    }
    :cancel_issue(lineup, pinned) if not pinned.is_empty() => Question {
      title: "Cancel No. {lineup.number}, {month_text(lineup.issue.month)}?",
      detail: "This will unpin {words.titles(pinned)}.",
      accept: "Yes, cancel it",
      decline: "Keep it",
    }
    :correct_piece(_, _, some(consent)) => Question {
      title: "Drop the permission for “{consent.piece.title}”?",
      detail: lapse(consent.piece),
      accept: "Yes, drop the permission",
      decline: "No, go back",
    }
    else => none
  }
}

// Says what would be deleted along with a packet.
fn losses(packet: Packet) -> Text {
  accepted = packet.accepted_pieces().map(piece => {
    var remarks = List<Text>()
    if piece.promised_by() is some(month) { remarks.push("promised by {month_text(month)}") }
    if store.pinned_number(piece) is some(number) { remarks.push("pinned to No. {number}") }
    if remarks.is_empty() { "“{piece.title}”" } else { "“{piece.title}” ({remarks.join(" and ")})" }
  })

  var sentences = List<Text>()
  if not accepted.is_empty() {
    noun = if accepted.size == 1 { "piece" } else { "pieces" }
    sentences.push("Its accepted {noun} will go with it: {accepted.join(", ")}.")
  }

  if packet.letter is not none { sentences.push("The sent letter will go too.") }
  sentences.join(" ")
}

// Says what would be lost along with an accepted piece.
fn commitments(piece: Piece) -> Text {
  var text = "It has been accepted."
  if piece.promised_by() is some(month) { text += " It's promised by {month_text(month)}." }
  if store.pinned_number(piece) is some(number) { text += " It's pinned to No. {number}." }
  text
}

// Says which permission a correction would drop, and how to keep it.
fn lapse(piece: Piece) -> Text {
  permission = piece.translation?.permission else panic("only a permission needs consent")
  "{permission.granted_by} granted it on {day_text(permission.granted_on)}, and it lapses if "
    + "the writer or the translator changes. To mend a spelling and keep the permission, "
    + "change the person's name under People."
}
