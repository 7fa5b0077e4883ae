// A drawer's rings and shims, in a table to sort and search.
import fields
import icons { Icon }
import extra/data_table { DataTable }
import ../../share/rings { Millimeters, Tag }
import ../../src/drawers { ListedRing, Whereabouts }
import ./ring_forms { NewRingDialog, RingEditor }
import ./ring_history { RingHistoryDialog }
import ./shim_forms { NewShimDialog, ShimEditor }

data RingRow {
  is_loaner: Bool,
  number: Int,
  tag: Text,
  name: Text,
  mark: Text,  // This is text, so that a search for "shim" finds the shims.
  length: Millimeters,
  end_a: Text,
  end_b: Text,
  place: Text,
  is_free: Bool,
}

RingRow is fields.Fields

fn RingRow.new(listed: ListedRing) -> RingRow {
  ring = listed.ring
  RingRow {
    is_loaner: listed.tag.is_loaner,
    number: listed.tag.number,
    tag: listed.tag.label(),
    name: ring.name,
    mark: if ring.is_shim { "Shim" } else { "" },
    length: ring.length,
    end_a: if ring.is_shim { "Fits {ring.end_a.size.label}" } else { ring.end_a.label() },
    end_b: if ring.is_shim { "No thread" } else { ring.end_b.label() },
    place: describe(listed.whereabouts),
    is_free: listed.whereabouts is :in_drawer,
  }
}

fn describe(whereabouts: Whereabouts) -> Text {
  match whereabouts {
    :in_drawer => "In the drawer"
    :reserved(telescope) => "Reserved for {telescope.name}, {telescope.pier}"
    :fitted(telescope) => "On {telescope.name}, {telescope.pier}"
    :in_use => "In use"
  }
}

fn ring_columns(may_edit: Bool) -> List<data_table.Column> {
  [
    data_table.column("name", "Ring", cell_class: "wrap", also_shows: ["tag", "mark"]),
    data_table.column("length", "Length"),
    data_table.column("end_a", "One end"),
    data_table.column("end_b", "Other end"),
    data_table.column("place", "Where", cell_class: "wrap"),
    data_table.actions_column("Actions", width: if may_edit { 136 } else { 96 }),
  ]
}

// For a technician, `editable_drawer` is the id of the rings' owner.
pub view RingTable(rings: List<ListedRing>, editable_drawer: Text? = none) {
  var is_adding = false
  var is_adding_shims = false
  var edited_number: Int? = none
  var traced: Tag? = none
  live may_edit = editable_drawer is not none
  live columns = ring_columns(@may_edit)
  live table = data_table.table(rings.map(it => RingRow(it)), row => row.tag, @columns)

  <DataTable table={@table} label="Rings" empty="No rings are listed yet.">
    view buttons() {
      if @may_edit {
        <button on.click={@is_adding_shims = true}><Icon name={icons.plus}/>"Add shims"</button>
        <button class="primary" on.click={@is_adding = true}>
          <Icon name={icons.plus}/>"Add rings"
        </button>
      }
    }
    view cell(row, field) {
      match field {
        "name" => {
          <TagBadge tag={Tag { is_loaner: row.is_loaner, number: row.number }}/>
          " {row.name}"
          if not row.mark.is_empty() { " " <span class="badge">{row.mark}</span> }
        }
        "length" => "{row.length} mm"
        "place" => <span class="status" class.success={row.is_free}>{row.place}</span>
        "actions" => {
          <button
            class="ghost small"
            aria-label="History of {row.tag}"
            on.click={@traced = Tag { is_loaner: row.is_loaner, number: row.number }}
          >
            "History"
          </button>
          if @may_edit {
            <button
              class="ghost icon small"
              aria-label="Edit {row.tag}"
              disabled={not row.is_free}
              on.click={@edited_number = row.number}
            >
              <Icon name={icons.pencil}/>
            </button>
          }
        }
        else => "{@table.cell_text(row, field)}"
      }
    }
  </DataTable>

  // This stays open if its ring's row goes.
  if @traced is some(tag) {
    <RingHistoryDialog tag={tag} editable_drawer={editable_drawer} on.close={@traced = none}/>
  }

  owner = editable_drawer else return

  if @is_adding {
    <NewRingDialog owner={owner} on.close={@is_adding = false}/>
  }
  if @is_adding_shims {
    <NewShimDialog owner={owner} on.close={@is_adding_shims = false}/>
  }
  if rings.first_where(it => it.tag.number == @edited_number) is some(listed) {
    if listed.ring.as_shim() is some(shim) {
      <ShimEditor owner={owner} listed={listed} shim={shim} on.close={@edited_number = none}/>
    } else {
      <RingEditor owner={owner} listed={listed} on.close={@edited_number = none}/>
    }
  }
}

pub view TagBadge(tag: Tag) {
  <span class="tag" class.loaner={tag.is_loaner}>{tag.label()}</span>
}
