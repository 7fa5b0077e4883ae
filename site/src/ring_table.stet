// A drawer's rings, in a table to sort and search.
import fields
import extra/data_table { DataTable }
import ../../share/rings { Millimeters }
import ../../src/drawers { ListedRing }

data RingRow { number: Int, tag: Text, name: Text, length: Millimeters, end_a: Text, end_b: Text }

RingRow is fields.Fields

fn RingRow.new(listed: ListedRing) -> RingRow {
  RingRow {
    number: listed.tag.number,
    tag: listed.tag.label(),
    name: listed.ring.name,
    length: listed.ring.length,
    end_a: listed.ring.end_a.label(),
    end_b: listed.ring.end_b.label(),
  }
}

pub view RingTable(rings: List<ListedRing>) {
  live columns = [
    data_table.column("number", "Tag", also_shows: ["tag"]),
    data_table.column("name", "Ring"),
    data_table.column("length", "Length"),
    data_table.column("end_a", "One end"),
    data_table.column("end_b", "Other end"),
  ]
  live table = data_table.table(rings.map(it => RingRow(it)), row => row.tag, @columns)

  <DataTable table={@table} label="Rings" empty="No rings are listed yet.">
    view cell(row, field) {
      match field {
        "number" => "{row.tag}"
        "length" => "{row.length} mm"
        else => "{@table.cell_text(row, field)}"
      }
    }
  </DataTable>
}
