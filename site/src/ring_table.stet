// A drawer's rings and shims, in a table to sort and search.
import fields
import icons { Icon }
import extra/data_table { DataTable }
import ../../share/rings { Millimeters, Tag }
import ../../src/drawers { ListedRing, Whereabouts }
import ./ring_forms { NewRingDialog, RingEditor }
import ./ring_history { RingHistoryDialog }
import ./shim_forms { NewShimDialog, ShimEditor }

// The table searches only text, so `label` spells out the tag, and `mark` says "Shim" for a shim.
data RingRow {
  tag: Tag,
  label: Text,
  name: Text,
  mark: Text,
  length: Millimeters,
  end_a: Text,
  end_b: Text,
  place: Text,
  is_free: Bool,
}

RingRow is fields.Fields

fn RingRow.new(listed: ListedRing) -> RingRow {
  ring = listed.ring
  RingRow {
    tag: listed.tag,
    label: listed.tag.label(),
    name: ring.name,
    mark: if ring.is_shim { "Shim" } else { "" },
    length: ring.length,
    end_a: if ring.is_shim { "Fits {ring.end_a.size.label}" } else { ring.end_a.label() },
    end_b: if ring.is_shim { "No thread" } else { ring.end_b.label() },
    place: describe(listed.whereabouts),
    is_free: listed.whereabouts is :in_drawer,
  }
}

fn describe(whereabouts: Whereabouts) -> Text {
  match whereabouts {
    :in_drawer => "In the drawer"
    :reserved(telescope) => "Reserved for {telescope.name}, {telescope.pier}"
    :fitted(telescope) => "On {telescope.name}, {telescope.pier}"
    :in_use => "In use"
  }
}

fn ring_columns(may_edit: Bool) -> List<data_table.Column> {
  [
    data_table.column("name", "Ring", cell_class: "wrap", also_shows: ["label", "mark"]),
    data_table.column("length", "Length"),
    data_table.column("end_a", "One end"),
    data_table.column("end_b", "Other end"),
    data_table.column("place", "Where", cell_class: "wrap"),
    data_table.actions_column("Actions", width: if may_edit { 136 } else { 96 }),
  ]
}

// `owner` is the id of the customer or the ranch whose drawer it is. With none it's the user's own,
// which nobody edits from there.
pub view RingTable(rings: List<ListedRing>, owner: Text? = none, is_staff: Bool = false) {
  var is_adding = false
  var is_adding_shims = false
  var edited: Tag? = none
  var traced: Tag? = none
  live may_edit = is_staff and owner is not none
  live columns = ring_columns(@may_edit)
  live table = data_table.table(rings.map(it => RingRow(it)), row => row.label, @columns)

  <DataTable table={@table} label="Rings" empty="No rings are listed yet.">
    view buttons() {
      if @may_edit {
        <button on.click={@is_adding_shims = true}><Icon name={icons.plus}/>"Add shims"</button>
        <button class="primary" on.click={@is_adding = true}>
          <Icon name={icons.plus}/>"Add rings"
        </button>
      }
    }
    view cell(row, field) {
      match field {
        "name" => {
          <TagBadge tag={row.tag}/>
          " {row.name}"
          if not row.mark.is_empty() { " " <span class="badge">{row.mark}</span> }
        }
        "length" => "{row.length} mm"
        "place" => <span class="status" class.success={row.is_free}>{row.place}</span>
        "actions" => {
          <button
            class="ghost small"
            aria-label="History of {row.label}"
            on.click={@traced = row.tag}
          >
            "History"
          </button>
          if @may_edit {
            <button
              class="ghost icon small"
              aria-label="Edit {row.label}"
              disabled={not row.is_free}
              on.click={@edited = row.tag}
            >
              <Icon name={icons.pencil}/>
            </button>
          }
        }
        else => "{@table.cell_text(row, field)}"
      }
    }
  </DataTable>

  // This stays open if its ring's row goes.
  if @traced is some(tag) {
    <RingHistoryDialog tag={tag} owner={owner} is_staff={is_staff} on.close={@traced = none}/>
  }

  (true, some(drawer)) = (@may_edit, owner) else return

  if @is_adding {
    <NewRingDialog owner={drawer} on.close={@is_adding = false}/>
  }
  if @is_adding_shims {
    <NewShimDialog owner={drawer} on.close={@is_adding_shims = false}/>
  }
  if rings.first_where(it => it.tag == @edited) is some(listed) {
    if listed.ring.as_shim() is some(shim) {
      <ShimEditor owner={drawer} listed={listed} shim={shim} on.close={@edited = none}/>
    } else {
      <RingEditor owner={drawer} listed={listed} on.close={@edited = none}/>
    }
  }
}

pub view TagBadge(tag: Tag) {
  <span class="tag" class.loaner={tag.is_loaner}>{tag.label()}</span>
}
