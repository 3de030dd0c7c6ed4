// One packet, where its pieces are decided and its letter is sent.
import icons { Icon }
import router
import widgets/menus { Menu, MenuItem }
import ../parts/asking { asking_first }
import ../parts/corrections { AddPieceDialog, CorrectPacketDialog }
import ../parts/join_dialog { JoinDialog }
import ../parts/letter { Letter }
import ../parts/piece_card { PieceCard }
import ../rules/dates { day_text }
import ../rules/joining { others_from_sender }
import ../rules/packets { Packet, PacketId }
import ../store
import ../words
import ./layout { Layout, NotFound }

view PacketScreen(id: Int) at "/packets/{id}" in Layout {
  if store.register.packets.first_where(it => it.id == PacketId(id)) is some(packet) {
    <OpenPacket key={packet.id} packet={packet}/>
  } else {
    <NotFound what="packet"/>
  }
}

view OpenPacket(packet: Packet) {
  var is_adding = false
  var is_correcting = false
  var is_joining = false
  live sender = store.name_of(packet.sender)
  live deeds = asking_first(on.done: router.replace("/packets"))

  <title>"Packet from {@sender}"</title>
  <header>
    <hgroup>
      <h1>"From " <a class="quiet" href="/people/{Int(packet.sender)}"><bdi>{@sender}</bdi></a></h1>
      <p id="tally">"Received {day_text(packet.received_on)} · {words.tally(packet)}"</p>
    </hgroup>
    <Menu class="ghost icon" aria-label="More for this packet">
      view label() { <Icon name={icons.ellipsis}/> }
      if packet.letter is none {
        <MenuItem on.click={@is_adding = true}>"Add a piece…"</MenuItem>
      }
      <MenuItem on.click={@is_correcting = true}>"Correct the sender or date…"</MenuItem>
      if not others_from_sender(store.register, packet).is_empty() {
        <MenuItem on.click={@is_joining = true}>"Join with another packet…"</MenuItem>
      }
      <MenuItem on.click={@deeds.attempt(:delete_packet(packet))}>"Delete the packet"</MenuItem>
    </Menu>
  </header>
  <div class="spread">
    <div class="stack">
      for piece in packet.pieces { <PieceCard piece={piece} packet={packet}/> }
    </div>
    <Letter packet={packet}/>
  </div>
  if @is_adding {
    <AddPieceDialog packet={packet} on.close={@is_adding = false}/>
  }
  if @is_correcting {
    <CorrectPacketDialog packet={packet} on.close={@is_correcting = false}/>
  }
  if @is_joining {
    <JoinDialog packet={packet} on.close={@is_joining = false}/>
  }
}
