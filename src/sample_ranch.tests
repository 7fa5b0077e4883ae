// A small ranch for scenes to start from, and what its people do there without opening the page.
import calls { ExportCall, Seen }
import test_tabs { BrowserTab }
import server/scenarios { TestClient }
import ../share/rings { ranch, Ring }
import ../share/stacks { Distance, Need, Preference, Stack, Tolerance }
import ../share/telescope_records { Fitting, Nameplate, Pick }
import ../share/threads { ThreadSize }
import ./drawers
import ./finder { Proposals }
import ./fittings
import ./history
import ./picks
import ./roles { Role }
import ./sample_people { invited, technician_named }
import ./samples { adapter, esprit, female, male, need_of, redcat, shim, spacer }
import ./telescopes { ListedTelescope }

// What's in Ann's drawer, in Bo's and among the loaners. Each is numbered from 1, in this order.
pub data Stock {
  anns: List<Ring> = [spacer(21)],
  bos: List<Ring> = [],
  loaners: List<Ring> = [spacer(10)],
}

// Ann's R1 is a 21 mm M42 spacer, and L1 is a 10 mm one.
pub const two_spacers = Stock {}

pub const with_shims = Stock { bos: [spacer(30)], loaners: [spacer(10), shim(0.2), shim(0.5)] }

pub const with_two_shim_sizes = Stock { loaners: with_shims.loaners + [shim(0.3, :m48)] }

pub const with_adapter = Stock {
  anns: [adapter(16.5, male(:m42), female(:m48)), spacer(21)],
  bos: [spacer(30)],
  loaners: [spacer(10), spacer(11.2)],
}

pub data Owner { client: TestClient, id: Text, telescope: Text }

// Returns the technician Tom, and the customers Ann and Bo. Ann has Esprit, and Bo has RedCat.
pub fn open_ranch(stock: Stock) -> (TestClient, Owner, Owner) {
  tom = technician_named("tom")
  (ann, bo) = (hosted(tom, "ann", esprit), hosted(tom, "bo", redcat))
  for ring in stock.anns { _ = tom.send(Server.drawers.add(ann.id, ring)) }
  for ring in stock.bos { _ = tom.send(Server.drawers.add(bo.id, ring)) }
  for ring in stock.loaners { _ = tom.send(Server.drawers.add(ranch, ring)) }
  (tom, ann, bo)
}

pub fn hosted(
  technician: TestClient,
  name: Str,
  nameplate: Nameplate,
  role: Role = :customer,
) -> Owner {
  (client, id) = invited(name, role)
  Owner { client, id, telescope: technician.send(Server.telescopes.add(id, nameplate)) }
}

// ## Addresses

pub fn Owner.address(self) -> Text { "/telescopes/{@telescope}" }

// The search is from that size of male thread on the telescope, to M42 female on the camera.
pub fn Owner.finder_address(
  self,
  distance: Str,
  tolerance: Str = "0.5",
  from: ThreadSize = :m42,
  keeps_rings: Bool = false,
) -> Text {
  "{@address()}/find?from_size={from.name}&distance={distance}&tolerance={tolerance}&keeps_rings={keeps_rings}"
}

// She follows the link, so the finder starts from the telescope's latest need. If there's none, it
// has M48 male on the telescope, M42 female on the camera, and a tolerance of 0.5.
pub fn Owner.open_finder(self, distance: Str, tolerance: Str? = none) -> BrowserTab {
  tab = @client.open_tab(@address())
  tab.click("Find a stack")
  tab.type("Distance in mm", distance)
  if tolerance is some(typed) { tab.type("Tolerance, ± mm", typed) }
  tab
}

// ## Reading

pub fn Owner.listing(self) -> ListedTelescope { @client.send(Server.telescopes.one(@telescope)) }

// The telescope's history, oldest first, in lines such as "picked by ann".
pub fn Owner.deeds(self) -> List<Text> {
  events = @client.send(Server.history.recent(@telescope))
  events.reversed().map(event => Text("{event.deed.name} by {event.person}"))
}

pub fn Owner.job_holder_id(self) -> Text { @listing().job_holder?.id else panic("it's held") }

// The stacks of M42 spacers that are proposed for a distance.
pub fn Owner.stacks_for(self, distance: Distance, tolerance: Tolerance = 0.5) -> List<Stack> {
  @client.send(
    Server.finder.propose(@telescope, need_of(distance, tolerance), :fewest_pieces)
  ).stacks
}

pub fn Owner.finds(self, need: Need, preference: Preference = :fewest_pieces) -> List<Text> {
  in_brief(@client.send(Server.finder.propose(@telescope, need, preference)))
}

// Each stack's tags and length, or else the nearest miss.
pub fn in_brief(found: Proposals) -> List<Text> {
  if found.nearest_miss is some(excess) { return ["missed by {excess}"] }
  found.stacks.map(stack => Text("{stack.tags()}: {stack.length()}"))
}

// ## Deeds
// Each is about whichever stack the telescope has by then. A test of a screen that's behind makes
// its own call.

// The call that picks a stack for a telescope that has none waiting.
pub fn picking(telescope: Str, stack: Stack) -> ExportCall<()> {
  nothing: Pick? = none
  Server.picks.pick(telescope, Seen.of(nothing), stack, "")
}

// Picks the first stack of M42 spacers that's proposed for a distance.
pub fn Owner.pick_for(self, distance: Distance, tolerance: Tolerance = 0.5) -> Pick {
  @client.send(Server.picks.pick(@telescope, @seen(), @stacks_for(distance, tolerance)[0], ""))
  @listing().pick else panic("it has just been picked")
}

pub fn Owner.withdraw(self) { @client.send(Server.picks.withdraw(@telescope, @seen())) }

pub fn Owner.start_job(self, technician: TestClient) {
  technician.send(Server.fittings.start(@telescope, @seen()))
}

pub fn Owner.hand_back(self, technician: TestClient) {
  technician.send(Server.fittings.hand_back(@telescope, @seen()))
}

pub fn Owner.start_and_fit(self, technician: TestClient) {
  seen = @seen()
  technician.send(Server.fittings.start(@telescope, seen))
  _ = technician.send(Server.fittings.fit(@telescope, seen))
}

pub fn Owner.take_off(self, technician: TestClient) {
  technician.send(Server.fittings.take_off(@telescope, Seen.of(@listing().fitting)))
}

fn Owner.seen(self) -> Seen<Pick?> { Seen.of(@listing().pick) }

// ## Several deeds at once

// Picks as `pick_for` does, and has a technician start the job.
pub fn Owner.started_for(
  self,
  distance: Distance,
  technician: TestClient,
  tolerance: Tolerance = 0.5,
) -> Pick {
  pick = @pick_for(distance, tolerance)
  @start_job(technician)
  pick
}

// Picks as `pick_for` does, and has a technician fit the stack.
pub fn Owner.fitted_for(
  self,
  distance: Distance,
  technician: TestClient,
  tolerance: Tolerance = 0.5,
) -> Fitting {
  _ = @pick_for(distance, tolerance)
  @start_and_fit(technician)
  @listing().fitting else panic("it has just been fitted")
}

// The same, for exactly that distance, and he then takes it off.
pub fn Owner.fitted_and_taken_off(self, distance: Distance, technician: TestClient) {
  _ = @fitted_for(distance, technician, 0)
  @take_off(technician)
}

// Picks just this stack, and has a technician fit it.
pub fn Owner.gets_fitted(self, stack: Stack, technician: TestClient) {
  @client.send(picking(@telescope, stack))
  @start_and_fit(technician)
}
