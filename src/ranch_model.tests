// Runs generated actions on the server and on a plain model of NOTES.md, and compares them. The
// proofs would pass a server that refused everything, so this also checks what has to be accepted.
import calls { Edit, Seen }
import server/scenarios { kill, start, TestClient }
import ../share/rings { Millimeters, ranch, Ring, RingLength, Shim, Tag, Thickness }
import ../share/stacks { Distance, Piece, Stack }
import ../share/telescope_records { Deed, Nameplate }
import ./drawers { Whereabouts }
import ./finder
import ./fittings
import ./history
import ./main { play }
import ./picks
import ./sample_people { invited, technician_named }
import ./samples { esprit, need_of, redcat, shim, spacer }
import ./telescopes

with scenarios

type Drawer = ann | bo | loaners

table Scope | owner: Drawer {
  esprit    | :ann
  edge      | :ann
  redcat    | :bo
}

type Technician = tom | uma

type Number = Int where 1 <= it <= 2
data Choice { is_loaner: Bool, number: Number }

// Ann's drawer and the ranch's each begin with two rings, and then a shim.
const shim_number = 3
type AnyNumber = Int where 1 <= it <= shim_number

type Action =
  | pick(Scope, Choice, second: Choice?)
  | pick_and_fit(Scope, Choice)
  | pick_with_shim(Scope, Choice, borrows_shim: Bool, is_fitted: Bool)
  | pick_and_start(Scope, Choice, Technician)
  | withdraw(Scope)
  | start(Scope, Technician)
  | decline(Scope, Technician)
  | hand_back(Scope, Technician)
  | take_over(Scope, Technician)
  | fit(Scope, Technician)
  | take_off(Scope)
  | correct_ring(Drawer, AnyNumber)
  | correct_shim(Drawer, AnyNumber)
  | remove_ring(Drawer, AnyNumber)
  | add_ring(Drawer)
  | replace_telescope(Scope)
  | crash

type Actions = List<Action> where it.size <= 30

test "the server agrees with a plain model" (actions: Actions) {
  set_time_limit(5m)
  compare(actions)
}

// Generated actions seldom go this deep.
test "the server agrees with the model as a loaner passes from hand to hand" {
  (l1, l2) = (Choice { is_loaner: true, number: 1 }, Choice { is_loaner: true, number: 2 })
  r1 = Choice { is_loaner: false, number: 1 }
  compare([
    :pick_and_fit(:esprit, l1),
    :pick_and_fit(:esprit, l1),
    :pick(:redcat, l1, none),
    :pick(:esprit, r1, l2),
    :pick(:edge, r1, none),
    :pick(:redcat, r1, none),
    :correct_ring(:loaners, 1),
    :start(:esprit, :tom),
    :fit(:esprit, :tom),
    :correct_ring(:loaners, 1),
    :pick(:redcat, l1, r1),
    :pick(:esprit, l2, r1),
    :crash,
    :replace_telescope(:esprit),
    :take_off(:esprit),
    :replace_telescope(:esprit),
    :decline(:redcat, :uma),
    :remove_ring(:loaners, 1),
    :add_ring(:loaners),
    :pick(:edge, l1, none),
    :pick(:edge, l2, r1),
    :withdraw(:edge),
  ])
}

test "the server agrees with the model as a shim passes from hand to hand" {
  r1 = Choice { is_loaner: false, number: 1 }
  compare([
    :pick_with_shim(:esprit, r1, true, true),
    :pick_with_shim(:esprit, r1, true, false),
    :pick_with_shim(:redcat, r1, true, false),
    :pick_with_shim(:redcat, r1, false, false),
    :correct_shim(:loaners, 3),
    :pick_with_shim(:esprit, r1, false, false),
    :remove_ring(:ann, 3),
    :crash,
    :pick_and_fit(:esprit, r1),
    :correct_shim(:loaners, 3),
    :correct_shim(:loaners, 1),
    :correct_ring(:loaners, 3),
    :pick_with_shim(:redcat, r1, true, true),
    :remove_ring(:ann, 3),
    :pick_with_shim(:esprit, r1, false, false),
  ])
}

test "the server agrees with the model about a 21st pick" {
  compare(List.filled(21, Action.pick(:edge, Choice { is_loaner: false, number: 1 }, none)))
}

// These steps are all about one telescope, so they meet more often than actions do.
type JobStep = pick(is_loaner: Bool) | withdraw | take_off | crash | by(Technician, JobDeed)
type JobDeed = start | decline | hand_back | take_over | fit
type JobSteps = List<JobStep> where it.size <= 12

test "the server agrees with the model while a job is held" (steps: JobSteps) {
  set_time_limit(5m)
  l1 = Choice { is_loaner: true, number: 1 }
  var actions: List<Action> = [:pick_and_start(:esprit, l1, :tom)]
  for step in steps {
    actions.push(match step {
      :pick(is_loaner) => :pick(:esprit, Choice { is_loaner, number: 1 }, none)
      :withdraw => :withdraw(:esprit)
      :take_off => :take_off(:esprit)
      :crash => :crash
      :by(technician, :start) => :start(:esprit, technician)
      :by(technician, :decline) => :decline(:esprit, technician)
      :by(technician, :hand_back) => :hand_back(:esprit, technician)
      :by(technician, :take_over) => :take_over(:esprit, technician)
      :by(technician, :fit) => :fit(:esprit, technician)
    })
  }

  compare(actions + [:pick(:redcat, l1, none)])
}

// ## The model

type Place = (Drawer, Int)

data ModelTelescope {
  waiting: List<Place> = [],
  fitted: List<Place> = [],
  job_holder: Technician? = none,
  deeds: List<Deed> = [],
}

data ModelLine { scope: Scope, deed: Deed, places: List<Place> }

type Model {
  rings: Map<Place, Ring> = Map(),
  numbers_given: List<Int> = [0, 0, 0],
  telescopes: List<ModelTelescope> = List.filled(3, ModelTelescope {}),
  lines: List<ModelLine> = [],  // Of all the telescopes, oldest first.
  lengths_given: Int = 0,
}

// No two rings are twins, so the finder shows each of them.
fn Model.new_ring(edit self) -> Ring {
  @lengths_given += 1
  spacer(RingLength(Millimeters.units(1_000 + @lengths_given)))
}

fn Model.new_shim(edit self) -> Shim {
  @lengths_given += 1
  Shim { name: "Washer", size: :m42, thickness: Thickness(Millimeters.units(5 + @lengths_given)) }
}

fn Model.telescope_with(self, place: Place) -> Scope? {
  Scope.all.first_where(
    it => @telescopes[Int(it)].waiting.has(place) or @telescopes[Int(it)].fitted.has(place)
  )
}

fn Model.is_usable(self, scope: Scope, place: Place) -> Bool {
  @rings.has(place)
    and (place.0 == scope.owner or place.0 is :loaners)
    and (@telescope_with(place) else scope) == scope
}

// Returns whether the deed is allowed. Only a pick has `places`, and the owner's deeds ignore
// `who`.
fn Model.apply(
  edit self,
  scope: Scope,
  deed: Deed,
  who: Technician = :tom,
  places: List<Place> = [],
) -> Bool {
  var it = copy @telescopes[Int(scope)]
  is_allowed = match deed {
    :picked => it.job_holder is none
      and it.deeds.count(earlier => earlier is :picked) < 20  // No action lets a day pass.
      and places.all(place => @is_usable(scope, place))
      and (places.size != it.fitted.size or places.any(place => not it.fitted.has(place)))
    :withdrawn | :started => not it.waiting.is_empty() and it.job_holder is none
    :declined => not it.waiting.is_empty() and (it.job_holder else who) == who
    :fitted | :handed_back => it.job_holder == who
    :taken_over => (it.job_holder else who) != who
    :taken_off => not it.fitted.is_empty()
  }

  if not is_allowed { return false }
  named = match deed {
    :picked => copy places
    :taken_off => copy it.fitted
    else => copy it.waiting
  }

  @lines.push(ModelLine { scope, deed, places: named })
  if deed is :fitted { it.fitted = it.waiting }
  match deed {
    :picked => it.waiting = places
    :started | :taken_over => it.job_holder = who
    :handed_back => it.job_holder = none
    :withdrawn | :declined | :fitted => {
      it.waiting = []
      it.job_holder = none
    }
    :taken_off => it.fitted = []
  }

  it.deeds.push(deed)
  @telescopes[Int(scope)] = it
  true
}

fn Model.whereabouts(self, place: Place, viewer: Drawer) -> Whereabouts {
  scope = @telescope_with(place) else return :in_drawer
  if scope.owner != viewer { return :in_use }
  if @telescopes[Int(scope)].fitted.has(place) {
    :fitted(plate(scope))
  } else {
    :reserved(plate(scope))
  }
}

fn plate(scope: Scope) -> Nameplate { Nameplate { name: scope.name, pier: "1" } }
fn tag_of(place: Place) -> Tag { Tag { is_loaner: place.0 is :loaners, number: place.1 } }

// ## The server beside it

type Ranch {
  tom: TestClient,
  uma: TestClient,
  customers: List<TestClient>,
  drawer_ids: List<Text>,
  ids: List<Text> = [],
  model: Model = Model {},
}

fn compare(actions: [Action]) {
  play(() => {
    ((tom, _), (ann, ann_id), (bo, bo_id)) =
      (invited("tom", :technician), invited("ann"), invited("bo"))
    var both = Ranch {
      tom,
      uma: technician_named("uma"),
      customers: [ann, bo],
      drawer_ids: [ann_id, bo_id, ranch],
    }

    both.ids = Scope.all.map(scope => both.list_telescope(scope))
    for drawer in [Drawer.ann, :ann, :bo, :loaners, :loaners] { both.act(:add_ring(drawer)) }
    for drawer in [Drawer.ann, :loaners] { both.add(drawer, both.model.new_shim().as_ring()) }
    for action in actions {
      both.act(action)
      for scope in Scope.all { both.check_telescope(scope) }
      for viewer in [Drawer.ann, :bo] { both.check_drawers(viewer) }
    }

    for viewer in Drawer.all { both.check_ring_histories(viewer) }
  })
}

fn Ranch.list_telescope(self, scope: Scope) -> Text {
  @tom.send(Server.telescopes.add(@drawer_ids[Int(scope.owner)], plate(scope)))
}

fn expect_answer(reply: scenarios.Reply, is_allowed: Bool, refusal: Int = 400) {
  expect reply.status() == if is_allowed { 200 } else { refusal }
}

fn Ranch.act(edit self, action: Action) {
  match action {
    :pick(scope, first, second) =>
      @pick(scope, if second is some(it) and it != first { [first, it] } else { [first] })
    :pick_and_fit(scope, choice) => {
      @pick(scope, [choice])
      @decide(scope, :started)
      @decide(scope, :fitted)
    }
    :pick_with_shim(scope, choice, borrows_shim, is_fitted) => {
      @pick(scope, [choice], shim_from: if borrows_shim { Drawer.loaners } else { scope.owner })
      if is_fitted {
        @decide(scope, :started)
        @decide(scope, :fitted)
      }
    }
    :pick_and_start(scope, choice, who) => {
      @pick(scope, [choice])
      @decide(scope, :started, who: who)
    }
    :withdraw(scope) => @decide(scope, :withdrawn)
    :start(scope, who) => @decide(scope, :started, who: who)
    :decline(scope, who) => @decide(scope, :declined, who: who)
    :hand_back(scope, who) => @decide(scope, :handed_back, who: who)
    :take_over(scope, who) => @decide(scope, :taken_over, who: who)
    :fit(scope, who) => @decide(scope, :fitted, who: who)
    :take_off(scope) => @decide(scope, :taken_off)
    :correct_ring(drawer, number) => @change_ring((drawer, number), @model.new_ring())
    :correct_shim(drawer, number) => @correct_shim((drawer, number), @model.new_shim())
    :remove_ring(drawer, number) => @change_ring((drawer, number), none)
    :add_ring(drawer) => @add(drawer, @model.new_ring())
    :replace_telescope(scope) => {
      is_bare = @model.telescopes[Int(scope)].waiting.is_empty()
        and @model.telescopes[Int(scope)].fitted.is_empty()
      expect_answer(
        @tom.post_call(Server.telescopes.remove(@ids[Int(scope)], Seen.of(plate(scope)))),
        is_bare,
      )
      if is_bare {
        @ids[Int(scope)] = @list_telescope(scope)
        @model.telescopes[Int(scope)] = ModelTelescope {}
        @model.lines.retain(line => line.scope != scope)
      }
    }
    :crash => {
      kill()
      start([])
    }
  }
}

fn Ranch.add(edit self, drawer: Drawer, ring: Ring) {
  @model.numbers_given[Int(drawer)] += 1
  place = (drawer, @model.numbers_given[Int(drawer)])
  @model.rings[place] = ring
  expect @tom.send(Server.drawers.add(@drawer_ids[Int(drawer)], ring)) == tag_of(place)
}

fn Ranch.pick(edit self, scope: Scope, choices: [Choice], shim_from: Drawer? = none) {
  var places =
    choices.map(it => (if it.is_loaner { Drawer.loaners } else { scope.owner }, Int(it.number)))
  if shim_from is some(drawer) { places.push((drawer, shim_number)) }
  pieces = places.map(place => {
    made_up = if place.1 == shim_number { shim(0.1) } else { spacer(10) }
    Piece { tag: tag_of(place), ring: @model.rings.get(place) else made_up }
  })

  stack = Stack { need: need_of(Distance(pieces.sum(it => it.ring.length))), pieces }
  (owner, id) = (@customers[Int(scope.owner)], @ids[Int(scope)])
  replaced = Seen.of(owner.send(Server.telescopes.one(id)).pick)
  expect_answer(
    owner.post_call(Server.picks.pick(id, replaced, stack, "")),
    @model.apply(scope, :picked, places: places),
  )
}

fn Ranch.decide(edit self, scope: Scope, deed: Deed, who: Technician = :tom) {
  (id, technician) = (@ids[Int(scope)], if who is :tom { @tom } else { @uma })
  shown = @tom.send(Server.telescopes.one(id))
  reply = match deed {
    :withdrawn =>
      @customers[Int(scope.owner)].post_call(Server.picks.withdraw(id, Seen.of(shown.pick)))
    :started => technician.post_call(Server.fittings.start(id, Seen.of(shown.pick)))
    :declined => technician.post_call(
      Server.fittings.decline(id, Seen.of(shown.pick), "No.", are_rings_off: true)
    )
    :handed_back => technician.post_call(Server.fittings.hand_back(id, Seen.of(shown.pick)))
    :taken_over => technician.post_call(
      Server.fittings.take_over(id, Seen.of(shown.pick), shown.job_holder?.id else "")
    )
    :fitted => technician.post_call(Server.fittings.fit(id, Seen.of(shown.pick)))
    :taken_off => technician.post_call(Server.fittings.take_off(id, Seen.of(shown.fitting)))
    :picked => never
  }

  expect_answer(reply, @model.apply(scope, deed, who: who))
}

// With no new ring, this removes it.
fn Ranch.change_ring(edit self, place: Place, new_ring: Ring?) {
  (owner, number) = (@drawer_ids[Int(place.0)], place.1)
  ring = copy @model.rings.get(place) else spacer(10)
  is_allowed = @model.rings.has(place)
    and @model.telescope_with(place) is none
    and (new_ring is none or not ring.is_shim)
  refusal = if @model.rings.has(place) { 400 } else { 404 }
  if new_ring is some(corrected) {
    expect_answer(
      @tom.post_call(Server.drawers.correct(owner, number, Edit.of(ring, corrected))),
      is_allowed,
      refusal,
    )
    if is_allowed { @model.rings[place] = corrected }
  } else {
    expect_answer(
      @tom.post_call(Server.drawers.remove(owner, number, Seen.of(ring))),
      is_allowed,
      refusal,
    )
    if is_allowed { @model.rings.retain((it, _) => it != place) }
  }
}

fn Ranch.correct_shim(edit self, place: Place, corrected: Shim) {
  listed = @model.rings.get(place)?.as_shim()
  is_allowed = listed is not none and @model.telescope_with(place) is none
  change = Edit.of(listed else corrected, corrected)
  expect_answer(
    @tom.post_call(Server.drawers.correct_shim(@drawer_ids[Int(place.0)], place.1, change)),
    is_allowed,
    if @model.rings.has(place) { 400 } else { 404 },
  )
  if is_allowed { @model.rings[place] = corrected.as_ring() }
}

fn Ranch.check_telescope(self, scope: Scope) {
  (owner, id, expected) =
    (@customers[Int(scope.owner)], @ids[Int(scope)], @model.telescopes[Int(scope)])
  shown = owner.send(Server.telescopes.one(id))
  expect (shown.pick?.stack.pieces.map(it => it.tag) else []) == expected.waiting.map(tag_of)
  expect (shown.fitting?.stack.pieces.map(it => it.tag) else []) == expected.fitted.map(tag_of)
  expect shown.take_offs == expected.deeds.count(it => it is :taken_off)
  expect shown.job_holder?.name == expected.job_holder.map(it => Text(it.name))
  expect owner.send(Server.history.recent(id)).map(it => it.deed) == expected.deeds.reversed()

  // Each ring meets this need by itself, and a shim would only take it further off. They're closest
  // in the order of their lengths.
  usable = @model.rings
    .filter((place, ring) => @model.is_usable(scope, place) and not ring.is_shim)
    .map((place, ring) => (Millimeters(ring.length), tag_of(place).label()))
    .sorted()
  found = @tom.send(Server.finder.propose(id, need_of(10), :closest)).stacks
  expect found.map(it => (it.length(), it.tags())) == usable[..min(usable.size, 8)]

  // With the fitted rings kept, this tolerance allows every choice of the shims that she may use.
  fitted = shown.fitting?.stack else return
  kept = owner.send(Server.finder.propose_shims(id, fitted.need.distance, 10, :closest)).stacks
  offered =
    kept.flat_map(it => it.pieces.filter(piece => piece.ring.is_shim)).map(it => it.tag.label())
  shims = @model.rings.filter((place, ring) => @model.is_usable(scope, place) and ring.is_shim)
  expect Set.of(offered).keys().sorted() == shims.map((place, _) => tag_of(place).label()).sorted()
  expect kept.size == 1 << shims.size
}

fn Ranch.check_drawers(self, viewer: Drawer) {
  client = @customers[Int(viewer)]
  shown = client.send(Server.drawers.mine()) + client.send(Server.drawers.loaners())
  places = @model.rings.keys()
    .filter(place => place.0 == viewer or place.0 is :loaners)
    .sorted_by(it => (Int(it.0), it.1))
  expect shown.map(it => (it.tag, some(copy it.ring), copy it.whereabouts)) == places.map(
    place => (tag_of(place), copy @model.rings.get(place), @model.whereabouts(place, viewer))
  )
}

// Tom looks on behalf of the loaners' drawer.
fn Ranch.check_ring_histories(self, viewer: Drawer) {
  is_staff = viewer is :loaners
  client = if is_staff { @tom } else { @customers[Int(viewer)] }
  for drawer in Drawer.all.filter(it => is_staff or it == viewer or it is :loaners) {
    for number in 1..=@model.numbers_given[Int(drawer)] {
      found = client.send(Server.history.of_ring(@drawer_ids[Int(drawer)], number))
      expect found?.ring == @model.rings.get((drawer, number))
      shown = found else continue
      lines = @model.lines.reversed()
        .filter(it => it.places.has((drawer, number)) and (is_staff or it.scope.owner == viewer))
      expect shown.fittings == lines.count(it => it.deed is :fitted)
      expect shown.lines.map(it => (copy it.telescope_id, copy it.nameplate, it.event.deed))
        == lines[..min(lines.size, 20)].map(
          it => (copy @ids[Int(it.scope)], plate(it.scope), it.deed)
        )
    }
  }
}
