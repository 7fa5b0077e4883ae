// Where a customer says what she needs to join. What she enters is kept in the address.
import ../../share/rings { Millimeters }
import ../../share/stacks { Distance, Need, Tolerance }
import ../../share/threads { Gender, Thread, ThreadSize }
import ../../src/telescopes { ListedTelescope }
import ./job_status { JobStatus }
import ./kept_rings { Keeping, TakenOffWarning }
import ./layout { Field, Heading, Shell }
import ./proposals { ProposalList }
import ./searching { Search, ShimSearch }

// The finder starts from the telescope's latest need, since most searches only adjust the distance.
pub fn finder_address(telescope: ListedTelescope) -> Href {
  latest = if telescope.pick is some(pick) {
    some(pick.stack.need)
  } else {
    telescope.fitting?.stack.need
  }

  need = latest else return "/telescopes/{telescope.id}/find"
  (from, to) = (need.telescope, need.camera)
  "/telescopes/{telescope.id}/find?from_size={from.size.name}&from_gender={from.gender.name}&to_size={to.size.name}&to_gender={to.gender.name}&distance={need.distance}&tolerance={need.tolerance}"
}

view FinderScreen(
  id: Text,
  edit from_size: ThreadSize = :m48,
  edit from_gender: Gender = :male,
  edit to_size: ThreadSize = :m42,
  edit to_gender: Gender = :female,
  edit distance: Text = "",
  edit tolerance: Text = "0.5",
  edit keeps_rings: Bool = false,
  edit take_offs: Int? = none,
) at "/telescopes/{id}/find" in Shell {
  live telescope = await Server.telescopes.one(id)
  live keeping = Keeping(@telescope, @keeps_rings, take_offs_when_chosen: @take_offs)

  // The address keeps the count from when she chose, so a reload or Back changes nothing.
  task keep_choice_in_address {
    restart on @keeps_rings, @take_offs

    @take_offs = @keeping.take_offs_when_chosen()
  }

  <Heading
    title="Find a stack"
    detail="For {@telescope.nameplate.name}, on pier {@telescope.nameplate.pier}."
  >
    <a class="button ghost" href="/telescopes/{id}">"Back to the telescope"</a>
  </Heading>
  <JobStatus telescope={@telescope}/>
  <div class="card need">
    <ThreadFields
      label="Telescope's thread"
      size={edit @from_size}
      gender={edit @from_gender}
      fixed={@keeping.fitted_need()?.telescope}
    />
    <ThreadFields
      label="Camera's thread"
      size={edit @to_size}
      gender={edit @to_gender}
      fixed={@keeping.fitted_need()?.camera}
    />
    <div class="pair">
      <Field label="Distance in mm" inputmode="decimal" value={edit @distance} autofocus/>
      <Field label="Tolerance, ± mm" inputmode="decimal" value={edit @tolerance}/>
    </div>
    if @keeps_rings or @telescope.fitting is not none {
      <label class="keep-rings">
        <input type="checkbox" role="switch" checked={edit @keeps_rings}/> "Keep the fitted rings"
      </label>
    }
  </div>

  if @keeping is :taken_off(_) {
    <TakenOffWarning/>
    return
  }

  if @distance.is_blank() {
    <p class="empty">
      "Enter the distance that the rings have to fill. With a back focus of 55 mm and a sensor 17.5 mm inside the camera, that's 37.5."
    </p>
    return
  }

  match (read_distance(@distance), read_tolerance(@tolerance)) {
    (none, _) => <p class="alert warning">
      "Enter a distance from 0 to 2000 mm, such as 37.5, with at most two decimals."
    </p>
    (_, none) => <p class="alert warning">
      "Enter a tolerance from 0 to 10 mm, such as 0.5, with at most two decimals."
    </p>
    (some(wanted), some(allowed)) => {
      search: Search = if @keeping is :keeps(take_offs_when_chosen, _) {
        :kept_rings(ShimSearch { distance: wanted, tolerance: allowed, take_offs_when_chosen })
      } else {
        :any_rings(Need {
          telescope: Thread { size: @from_size, gender: @from_gender },
          camera: Thread { size: @to_size, gender: @to_gender },
          distance: wanted,
          tolerance: allowed,
        })
      }

      <ProposalList telescope={@telescope} search={search} on.widen={@tolerance = "{value}"}/>
    }
  }
}

fn read_distance(typed: Str) -> Distance? { Distance.of(try read_millimeters(typed)) }
fn read_tolerance(typed: Str) -> Tolerance? { Tolerance.of(try read_millimeters(typed)) }

// Some phones offer only a comma for decimals. One before three digits may mean thousands.
fn read_millimeters(typed: Str) -> Millimeters? {
  with_point = typed.trim().replace(",", ".")
  (whole, decimals) = with_point.cut('.')
  fraction = decimals else ""
  if fraction.size > 2 or (whole.is_empty() and fraction.is_empty()) { return none }
  Millimeters.read("0{whole}.{fraction.pad_end(2, fill: '0')}")
}

expect read_millimeters(each("1,000", "", ".", "-1", "1.2.3")) is none
expect read_millimeters(each(" 37", "37.", "37,0")) == 37.0

// A `fixed` thread is shown in place of her own choice, which is still there afterward.
view ThreadFields(label: Str, edit size: ThreadSize, edit gender: Gender, fixed: Thread?) {
  <fieldset class="thread" disabled={fixed is not none}>
    <legend>{label}</legend>
    <select aria-label="{label}: size" value={fixed?.size else @size} on.change={@size = value}>
      for choice in ThreadSize.all { <option value={choice.name}>{choice.label}</option> }
    </select>
    <select
      aria-label="{label}: gender"
      value={fixed?.gender else @gender}
      on.change={@gender = value}
    >
      for choice in Gender.all { <option value={choice.name}>{choice.name}</option> }
    </select>
  </fieldset>
}
