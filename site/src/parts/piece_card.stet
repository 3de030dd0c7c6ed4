// One piece of a packet, with all that can be done to it.
import icons { Icon }
import widgets/menus { Menu, MenuItem }
import ../rules/dates { month_text }
import ../rules/packets { Packet, can_move }
import ../rules/pieces { Piece, Status }
import ../store
import ../words
import ./accept_dialog { AcceptDialog }
import ./asking { asking_first }
import ./corrections { CorrectPieceDialog }
import ./links { Byline, PinMark }
import ./permission { PermissionDialog, PermissionLine, set_permission }
import ./pin_dialog { PinDialog }
import ./verdicts { VerdictDialog, Verdicts }

type Question = acceptance | pin | verdicts | permission | correction

fn move_to(piece: Piece, status: Status, verb: Str) {
  id = piece.id
  store.change("{verb} “{piece.title}”.", it => it.set_status(id, status))
}

pub view PieceCard(piece: Piece, packet: Packet) {
  var asking: Question? = none

  <article
    class="card piece genre-{piece.genre.name}"
    class.closed={piece.status is :declined | :withdrawn}
    aria-label={piece.title}
    tabindex="-1"
  >
    <header>
      <div>
        <h2><bdi>{piece.title}</bdi></h2>
        <small class="muted">"{words.kind(piece)} by " <Byline piece={piece}/></small>
      </div>
      <StatusBadge status={piece.status}/>
      if piece.status is not :printed(_) {
        <PieceMenu piece={piece} packet={packet} on.ask={@asking = value}/>
      }
    </header>
    <Verdicts piece={piece}/>
    <PinMark piece={piece}/>
    <Placement piece={piece}/>
    <PermissionLine piece={piece} on.record={@asking = :permission}/>
    if piece.status == :reading { <Decision piece={piece} on.ask={@asking = value}/> }
  </article>
  if @asking is some(question) {
    match question {
      :acceptance => <AcceptDialog
        piece={piece}
        is_answered={packet.letter is not none}
        on.close={@asking = none}
      />
      :pin => <PinDialog id={piece.id} on.close={@asking = none}/>
      :verdicts => <VerdictDialog piece={piece} on.close={@asking = none}/>
      :permission => <PermissionDialog piece={piece} on.close={@asking = none}/>
      :correction => <CorrectPieceDialog piece={piece} on.close={@asking = none}/>
    }
  }
}

view Decision(piece: Piece, on.ask: Question) {
  <footer class="row">
    <small class="opinion muted">{piece.opinion().label}</small>
    <button class="small ghost" aria-label="Verdicts on {piece.title}" on.click={on.ask(:verdicts)}>
      "Verdicts…"
    </button>
    <button class="small primary" aria-label="Accept {piece.title}" on.click={on.ask(:acceptance)}>
      "Accept…"
    </button>
    <button
      class="small"
      aria-label="Decline {piece.title}"
      on.click={move_to(piece, :declined, "Declined")}
    >
      "Decline"
    </button>
  </footer>
}

view PieceMenu(piece: Piece, packet: Packet, on.ask: Question) {
  live deeds = asking_first()

  is_answered = packet.letter is not none

  <Menu class="ghost icon small" aria-label="More for {piece.title}">
    view label() { <Icon name={icons.ellipsis}/> }
    if piece.status is :accepted(_) {
      <MenuItem on.click={on.ask(:acceptance)}>"Change the promise…"</MenuItem>
      <MenuItem on.click={on.ask(:pin)}>"Pin to an issue…"</MenuItem>
    }
    if can_move(piece.status, :withdrawn, is_answered) {
      <MenuItem on.click={move_to(piece, :withdrawn, "Withdrew")}>
        "The writer withdrew it"
      </MenuItem>
    }
    if can_move(piece.status, :reading, is_answered) {
      <MenuItem on.click={move_to(piece, :reading, "Reopened")}>"Reopen the decision"</MenuItem>
    }
    <MenuItem on.click={on.ask(:correction)}>"Correct the details…"</MenuItem>
    if piece.translation?.permission is not none {
      <MenuItem on.click={set_permission(piece, none)}>"Remove the permission"</MenuItem>
    }
    if not is_answered and packet.pieces.size > 1 {
      <MenuItem on.click={@deeds.attempt(:remove_piece(piece))}>"Remove from the packet"</MenuItem>
    }
  </Menu>
}

pub view StatusBadge(status: Status) {
  <span
    class="badge"
    class.success={status is :accepted(_) | :printed(_)}
    class.warning={status == :reading}
  >
    {words.status_label(status)}
  </span>
}

// Says where a piece ran or is likely to run, if it's been accepted.
pub view Placement(piece: Piece) {
  if piece.status is :printed(month) { <p class="placement">"Ran in {month_text(month)}"</p> }
  if store.outlook.find(piece.id) is some(prospect) {
    is_threatened = prospect.threatens(piece.promised_by())
    <p class="placement" class.danger={is_threatened}>
      if prospect is :runs(_) { "Projected for " }
      {words.placement(prospect)}
      if piece.promised_by() is some(month) {
        if is_threatened { ", but" } else { " ·" }
        " promised by {month_text(month)}"
      }
    </p>
  }
}
