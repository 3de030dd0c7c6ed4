// The first screen: how long the wait is, and what needs the editor today.
import ../parts/links { Byline, PieceLink }
import ../parts/wait_chart { WaitChart }
import ../rules/dates { day_text, month_text }
import ../rules/packets { Packet }
import ../store
import ../words
import ./layout { Layout }
import ./packet_list { LogPacketLink }

view Desk() at "/" in Layout {
  live backlog = store.outlook.queue

  <title>"Submissions Desk"</title>
  <header>
    <hgroup>
      <h1>"The desk"</h1>
      <p id="backlog">
        "{day_text(store.today)} · {@backlog.size.with_noun("accepted piece", "accepted pieces")}"
        " waiting, {words.pages(@backlog.sum(piece => Int(piece.pages)))} in all"
      </p>
    </hgroup>
    <LogPacketLink/>
  </header>
  <div class="card">
    <h2>"How long a piece accepted today would wait"</h2>
    if store.register.schedule.planned.is_empty() {
      <p>"There's nowhere for one to run yet. " <a href="/issues">"Plan the next issues"</a> "."</p>
    } else {
      <p class="muted">
        "For a new writer who's promised no date. Each bar is an issue's pages for the genre."
      </p>
      <WaitChart/>
    }
  </div>
  <div class="trays">
    <PacketTray
      id="owed"
      heading="Letters owed"
      packets={store.letters_owed}
      empty="Nobody is waiting for a letter."
    />
    <PacketTray
      id="reading"
      heading="Being read"
      packets={store.packets_at(:reading)}
      empty="There's nothing left to decide."
    />
    <div class="stack"><Promises/><BlockedPins/><Permissions/></div>
  </div>
}

view PacketTray(id: HtmlName, heading: Str, packets: [Packet], empty: Str) {
  <Tray id={id} heading={heading} count={packets.size} empty={empty}>
    for packet in packets {
      <li>
        <div>
          <a class="title" href="/packets/{Int(packet.id)}">
            <bdi>{store.name_of(packet.sender)}</bdi>
          </a>
          <small>{words.tally(packet)}</small>
        </div>
        <span class="age muted">{words.days_between(packet.received_on, store.today)}</span>
      </li>
    }
  </Tray>
}

view Promises() {
  live pieces = store.outlook.threatened()

  <Tray
    id="threatened"
    heading="Promises threatened"
    count={@pieces.size}
    empty="No promised date is in danger."
  >
    for piece in @pieces {
      promised_by = piece.promised_by() else continue
      <li>
        <div>
          <PieceLink piece={piece}/>
          <small>"Promised by {month_text(promised_by)}"</small>
          <small class="danger">{words.placement(store.outlook.prospect(piece))}</small>
        </div>
      </li>
    }
  </Tray>
}

view BlockedPins() {
  live pieces = store.outlook.blocked()

  <Tray id="blocked" heading="Pins blocked" count={@pieces.size} empty="No pin is blocked.">
    for piece in @pieces {
      <li>
        <div>
          <PieceLink piece={piece}/>
          <small class="danger">{words.placement(store.outlook.prospect(piece))}</small>
        </div>
      </li>
    }
  </Tray>
}

view Permissions() {
  live pieces = store.outlook.queue.filter(piece => piece.lacks_permission())

  <Tray
    id="permissions"
    heading="Permissions to chase"
    count={@pieces.size}
    empty="No accepted translation is held up."
  >
    for piece in @pieces {
      <li><div><PieceLink piece={piece}/><small><Byline piece={piece}/></small></div></li>
    }
  </Tray>
}

view Tray(heading: Str, count: Int, empty: Str, children: view(), ...section) {
  <section class="card" ...>
    <h2>{heading} " " <span class="count">"{count}"</span></h2>
    if count == 0 { <p class="muted">{empty}</p> } else { <ul class="list">children()</ul> }
  </section>
}
