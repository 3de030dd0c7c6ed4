// One packet, where its pieces are decided and its letter is sent.
import ../parts/letter { Letter }
import ../parts/piece_card { PieceCard }
import ../rules/dates { day_text }
import ../rules/packets { Packet, PacketId }
import ../store
import ../words
import ./layout { Layout, NotFound }

view PacketScreen(id: Int) at "/packets/{id}" in Layout {
  if store.register.packets.first_where(it => it.id == PacketId(id)) is some(packet) {
    <OpenPacket key={packet.id} packet={packet}/>
  } else {
    <NotFound what="packet"/>
  }
}

view OpenPacket(packet: Packet) {
  live sender = store.name_of(packet.sender)

  <title>"Packet from {@sender}"</title>
  <header>
    <hgroup>
      <h1>"From " <bdi>{@sender}</bdi></h1>
      <p id="tally">"Received {day_text(packet.received_on)} · {words.tally(packet)}"</p>
    </hgroup>
  </header>
  <div class="spread">
    <div class="stack">
      for piece in packet.pieces { <PieceCard piece={piece} packet={packet}/> }
    </div>
    <Letter packet={packet}/>
  </div>
}
