// Names and titles are in <bdi>, so that a Hebrew one doesn't reorder the English around it.
import icons { Icon }
import ../rules/pieces { Piece }
import ../store

pub view PieceLink(piece: Piece) {
  packet = store.register.packet_of(piece.id) else return

  <a class="title" href="/packets/{Int(packet.id)}"><bdi>{piece.title}</bdi></a>
}

pub view Byline(piece: Piece) {
  <bdi>{store.name_of(piece.writer)}</bdi>
  if piece.translation is some(translation) {
    ", tr. "
    <bdi>{store.name_of(translation.translator)}</bdi>
  }
}

pub view PinMark(piece: Piece) {
  number = store.pinned_number(piece) else return

  <span class="badge primary pin"><Icon name={icons.pin}/>"Pinned to No. {number}"</span>
}
