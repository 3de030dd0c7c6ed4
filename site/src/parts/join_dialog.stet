// Lists a sender's other packets, for one of them to be joined with this one.
import router
import widgets/dialog { Dialog }
import ../rules/dates { day_text }
import ../rules/identities { JoinIdentity }
import ../rules/joining { join, others_from_sender, repeated_in }
import ../rules/packets { Packet }
import ../store
import ./other_tabs { selection_among }

pub view JoinDialog(packet: Packet, on.close) {
  live others = others_from_sender(store.register, packet)
  live selection = selection_among(@others.map(it => JoinIdentity(packet, it)))
  live chosen: Packet? = @selection.position.map(at => @others[at])
  live sender = store.name_of(packet.sender)
  live is_answered = packet.letter is not none
  live can_join = not @is_answered and @chosen is some(it) and objection_to(it, packet) is none

  fn join_chosen() {
    (one, other, piece) = (packet.id, @chosen?.id else return, packet.pieces[0].id)
    if not store.change("Joined two packets from {@sender}.", it => join(edit it, one, other)) {
      return
    }

    joined = store.register.packet_of(piece) else panic("joining loses no piece")
    on.close()
    router.replace("/packets/{Int(joined.id)}")
  }

  <Dialog aria-label="Join with another packet" on.close={on.close()}>
    <form on.submit={join_chosen()}>
      <hgroup>
        <h2>"Join with another packet from " <bdi>{@sender}</bdi></h2>
        <p>"The joined packet has the earlier date, and gets one letter."</p>
      </hgroup>
      if @is_answered {
        <p class="alert warning">"This packet's letter has been sent, so it can't be joined."</p>
      }
      <div class="stack" role="radiogroup" aria-label="Packet">
        for other in @others {
          objection = if @is_answered { none } else { objection_to(other, packet) }
          <label>
            <input
              type="radio"
              name="packet"
              checked={other.id == @chosen?.id}
              disabled={@is_answered or objection is not none}
              on.change={@selection.choose(JoinIdentity(packet, other))}
            />
            <span>
              <b>"Received {day_text(other.received_on)}"</b>
              <span class="titles">
                for at, piece in other.pieces {
                  if at > 0 { " · " }
                  <bdi>{piece.title}</bdi>
                }
              </span>
              if objection is some(text) { <small class="danger">{text}</small> }
            </span>
          </label>
        }
      </div>
      if @selection.has_lapsed {
        <p class="alert warning" role="alert">
          "Another tab has changed the packets, and the one that you chose can no longer be joined "
          "as it was. Choose again."
        </p>
      } else if @others.is_empty() {
        <p class="alert warning" role="alert">
          "There's no longer another packet from this sender."
        </p>
      }
      <footer>
        <button type="button" on.click={on.close()}>"Cancel"</button>
        <button class="primary" disabled={not @can_join}>"Join"</button>
      </footer>
    </form>
  </Dialog>
}

fn objection_to(other: Packet, packet: Packet) -> Text? {
  if other.letter is not none { return "Its letter has been sent, so it can't be joined." }
  piece = try repeated_in(other, packet)
  "Both packets have “{piece.title}”. Correct a title first, so the letter can tell them apart."
}
