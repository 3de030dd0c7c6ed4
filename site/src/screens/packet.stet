// One packet, where its pieces are decided and its letter is sent.
import icons { Icon }
import router
import widgets/dialog
import widgets/menus { Menu, MenuItem }
import ../parts/corrections { AddPieceDialog, CorrectPacketDialog }
import ../parts/join_dialog { JoinDialog }
import ../parts/letter { Letter }
import ../parts/piece_card { PieceCard }
import ../rules/dates { day_text, month_text }
import ../rules/joining { others_from_sender }
import ../rules/packets { Packet, PacketId }
import ../store
import ../words
import ./layout { Layout, NotFound }

view PacketScreen(id: Int) at "/packets/{id}" in Layout {
  if store.register.packets.first_where(it => it.id == PacketId(id)) is some(packet) {
    <OpenPacket key={packet.id} packet={packet}/>
  } else {
    <NotFound what="packet"/>
  }
}

view OpenPacket(packet: Packet) {
  var is_adding = false
  var is_correcting = false
  var is_joining = false
  var asking_about: Packet? = none
  live sender = store.name_of(packet.sender)

  fn delete(shown: Packet) {
    if store.change("Deleted the packet from {@sender}.", it => it.remove_packet(shown)) {
      router.replace("/packets")
    }
  }

  fn ask_or_delete() {
    if packet.asks_before_deleting() { @asking_about = packet } else { delete(packet) }
  }

  // Unlike an action, a task stops with its view, so the question closes if the packet goes.
  task ask_to_delete {
    run while @asking_about is some(shown)

    question = "Delete the packet from {@sender}?"
    if await dialog.confirm(
      question,
      losses(shown),
      accept: "Yes, delete it",
      is_destructive: true,
    ) {
      delete(shown)
    }

    @asking_about = none
  }

  <title>"Packet from {@sender}"</title>
  <header>
    <hgroup>
      <h1>"From " <a class="quiet" href="/people/{Int(packet.sender)}"><bdi>{@sender}</bdi></a></h1>
      <p id="tally">"Received {day_text(packet.received_on)} · {words.tally(packet)}"</p>
    </hgroup>
    <Menu class="ghost icon" aria-label="More for this packet">
      view label() { <Icon name={icons.ellipsis}/> }
      if packet.letter is none {
        <MenuItem on.click={@is_adding = true}>"Add a piece…"</MenuItem>
      }
      <MenuItem on.click={@is_correcting = true}>"Correct the sender or date…"</MenuItem>
      if not others_from_sender(store.register, packet).is_empty() {
        <MenuItem on.click={@is_joining = true}>"Join with another packet…"</MenuItem>
      }
      <MenuItem on.click={ask_or_delete()}>"Delete the packet"</MenuItem>
    </Menu>
  </header>
  <div class="spread">
    <div class="stack">
      for piece in packet.pieces { <PieceCard piece={piece} packet={packet}/> }
    </div>
    <Letter packet={packet}/>
  </div>
  if @is_adding {
    <AddPieceDialog packet={packet} on.close={@is_adding = false}/>
  }
  if @is_correcting {
    <CorrectPacketDialog packet={packet} on.close={@is_correcting = false}/>
  }
  if @is_joining {
    <JoinDialog packet={packet} on.close={@is_joining = false}/>
  }
}

// Says what would be deleted along with a packet.
fn losses(packet: Packet) -> Text {
  accepted = packet.accepted_pieces().map(piece => {
    var remarks = List<Text>()
    if piece.promised_by() is some(month) { remarks.push("promised by {month_text(month)}") }
    if store.pinned_number(piece) is some(number) { remarks.push("pinned to No. {number}") }
    if remarks.is_empty() { "“{piece.title}”" } else { "“{piece.title}” ({remarks.join(" and ")})" }
  })

  var sentences = List<Text>()
  if not accepted.is_empty() {
    noun = if accepted.size == 1 { "piece" } else { "pieces" }
    sentences.push("Its accepted {noun} will go with it: {accepted.join(", ")}.")
  }

  if packet.letter is not none { sentences.push("The sent letter will go too.") }
  sentences.join(" ")
}
