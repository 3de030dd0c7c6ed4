// Every packet that has come in.
import fields
import icons { Icon }
import time { Date }
import extra/data_table { DataTable, FilterOption, column }
import ../rules/dates { day_text }
import ../rules/packets { Packet, Stage }
import ../store
import ../words
import ./layout { Layout }

data Row { id: Int, sender: Text, titles: Text, tally: Text, received_on: Date, stage: Stage }

pub Row is fields.Fields

fn row_for(packet: Packet) -> Row {
  Row {
    id: Int(packet.id),
    sender: store.name_of(packet.sender),
    titles: packet.pieces.map(piece => piece.title).join(" · "),
    tally: words.tally(packet),
    received_on: packet.received_on,
    stage: packet.stage(),
  }
}

table tone(stage: Stage) -> Literal {
  :reading     => "warning"
  :letter_owed => "primary"
  :answered    => "muted"
}

view PacketList() at "/packets" in Layout {
  live columns = [
    column("sender", "From"),
    column("titles", "Pieces", sortable: false, cell_class: "wrap"),
    column("received_on", "Received"),
    column("stage", "Stage", options: Stage.all.map(it => FilterOption {
      value: it.name,
      label: it.label,
    })),
  ]
  live rows = store.register.packets.map(packet => row_for(packet))
  live table = data_table.table(@rows, row => "{row.id}", @columns, default_sort: "-received_on")

  <title>"Packets"</title>
  <header><h1>"Packets"</h1><LogPacketLink/></header>
  <DataTable table={@table} label="Packets" empty="No packet has been logged yet.">
    view cell(row, field) {
      match field {
        "sender" => <a class="row-link title" href="/packets/{row.id}"><bdi>{row.sender}</bdi></a>
        "titles" => <div><bdi>{row.titles}</bdi><br/><small class="muted">{row.tally}</small></div>
        "received_on" => "{day_text(row.received_on)}"
        else => <span class="badge {tone(row.stage)}">{row.stage.label}</span>
      }
    }
  </DataTable>
}

pub view LogPacketLink() {
  <a class="button primary" href="/packets/new"><Icon name={icons.plus}/>"Log a packet"</a>
}
