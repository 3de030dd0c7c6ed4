// The register of writers and translators. People join it when a packet names them.
import fields
import extra/data_table { DataTable, column }
import ../rules/records { Record, records_of }
import ../store
import ./layout { Layout }

data Row { id: Int, name: Text, role: Text, submitted: Int, waiting: Int, printed: Int }

pub Row is fields.Fields

fn row_for(record: Record) -> Row {
  Record { person, submitted, waiting, printed, .. } = record
  Row { id: Int(person.id), name: person.name, role: record.role(), submitted, waiting, printed }
}

view PeopleList() at "/people" in Layout {
  live columns = [
    column("name", "Name"),
    column("role", "Role", filter: true),
    column("submitted", "Pieces submitted"),
    column("waiting", "Waiting to run"),
    column("printed", "Printed"),
  ]
  live rows = records_of(store.register).map(row_for)
  live table = data_table.table(@rows, row => "{row.id}", @columns, default_sort: "name")

  <title>"Writers and translators"</title>
  <h1>"Writers and translators"</h1>
  <DataTable table={@table} label="People" empty="People are added as you log their packets.">
    view cell(row, field) {
      match field {
        "name" => <a class="row-link title" href="/people/{row.id}"><bdi>{row.name}</bdi></a>
        else => "{@table.cell_text(row, field)}"
      }
    }
  </DataTable>
}
