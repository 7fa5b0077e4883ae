// A small ranch for scenes to start from.
import calls { ExportCall, Seen }
import test_tabs { BrowserTab }
import server/scenarios { TestClient }
import ../share/rings { ranch, Ring }
import ../share/stacks { Distance, Need, Preference, Stack, Tolerance }
import ../share/telescope_records { Fitting, Nameplate, Pick }
import ./drawers
import ./finder { Proposals }
import ./fittings
import ./history
import ./picks
import ./sample_people { invited }
import ./samples { adapter, esprit, female, male, need_of, redcat, shim, spacer }
import ./telescopes { ListedTelescope }

pub data Owner { client: TestClient, id: Text, telescope: Text }

// Returns Tom, who is a technician, and the customers Ann and Bo. The rings are:
// - Ann's: R1 is a 16.5 mm adapter from M42 male to M48 female, and R2 is a 21 mm M42 spacer.
// - Bo's: R1 is a 30 mm M42 spacer.
// - The loaners: L1 is a 10 mm M42 spacer, and L2 is an 11.2 mm one.
pub fn open_ranch() -> (TestClient, Owner, Owner) {
  (tom, _) = invited("tom", :technician)
  ann = hosted(tom, "ann", esprit)
  bo = hosted(tom, "bo", redcat)
  _ = tom.send(Server.drawers.add(ann.id, adapter(16.5, male(:m42), female(:m48))))
  _ = tom.send(Server.drawers.add(ann.id, spacer(21)))
  _ = tom.send(Server.drawers.add(bo.id, spacer(30)))
  _ = tom.send(Server.drawers.add(ranch, spacer(10)))
  _ = tom.send(Server.drawers.add(ranch, spacer(11.2)))
  (tom, ann, bo)
}

// Returns the technicians Tom and Uma, and the customers Ann and Bo. The only rings are two M42
// spacers: Ann's R1, which is 21 mm long, and the loaner L1, which is 10 mm.
pub fn open_tiny_ranch() -> (TestClient, TestClient, Owner, Owner) {
  ((tom, _), (uma, _)) = (invited("tom", :technician), invited("uma", :technician))
  ann = hosted(tom, "ann", esprit)
  bo = hosted(tom, "bo", redcat)
  _ = tom.send(Server.drawers.add(ann.id, spacer(21)))
  _ = tom.send(Server.drawers.add(ranch, spacer(10)))
  (tom, uma, ann, bo)
}

// Returns Tom, Ann and Bo. Unless others are given, Ann's R1 is a 21 mm M42 spacer, L1 is a 10 mm
// one, L2 and L3 are M42 shims of 0.2 and 0.5 mm, and L4 is an M48 shim of 0.3 mm.
pub fn open_shim_ranch(
  anns: Ring = spacer(21),
  loaners: List<Ring> = [spacer(10), shim(0.2), shim(0.5), shim(0.3, :m48)],
) -> (TestClient, Owner, Owner) {
  (tom, _) = invited("tom", :technician)
  ann = hosted(tom, "ann", esprit)
  bo = hosted(tom, "bo", redcat)
  _ = tom.send(Server.drawers.add(ann.id, anns))
  for ring in loaners { _ = tom.send(Server.drawers.add(ranch, ring)) }
  (tom, ann, bo)
}

// The same, with no L4, and with a 30 mm M42 spacer as Bo's R1.
pub fn open_history_ranch() -> (TestClient, Owner, Owner) {
  (tom, ann, bo) = open_shim_ranch(loaners: [spacer(10), shim(0.2), shim(0.5)])
  _ = tom.send(Server.drawers.add(bo.id, spacer(30)))
  (tom, ann, bo)
}

pub fn hosted(technician: TestClient, name: Str, nameplate: Nameplate) -> Owner {
  (client, id) = invited(name)
  Owner { client, id, telescope: technician.send(Server.telescopes.add(id, nameplate)) }
}

// The stacks of M42 spacers that are proposed for a distance.
pub fn Owner.stacks_for(self, distance: Distance, tolerance: Tolerance = 0.5) -> List<Stack> {
  @client.send(
    Server.finder.propose(@telescope, need_of(distance, tolerance), :fewest_pieces)
  ).stacks
}

pub fn Owner.finds(self, need: Need, preference: Preference = :fewest_pieces) -> List<Text> {
  in_brief(@client.send(Server.finder.propose(@telescope, need, preference)))
}

// Each stack's tags and length, or else the nearest miss.
pub fn in_brief(found: Proposals) -> List<Text> {
  if found.nearest_miss is some(excess) { return ["missed by {excess}"] }
  found.stacks.map(stack => Text("{stack.tags()}: {stack.length()}"))
}

// The finder starts with M48 male on the telescope and M42 female on the camera.
pub fn Owner.open_finder(self, distance: Str) -> BrowserTab {
  tab = @client.open_tab("/telescopes/{@telescope}")
  tab.click("Find a stack")
  tab.type("Distance in mm", distance)
  tab
}

pub fn Owner.listing(self) -> ListedTelescope { @client.send(Server.telescopes.one(@telescope)) }

// The telescope's history, oldest first, in lines such as "picked by ann".
pub fn Owner.deeds(self) -> List<Text> {
  events = @client.send(Server.history.recent(@telescope))
  events.reversed().map(event => Text("{event.deed.name} by {event.person}"))
}

// The call that picks a stack for a telescope that has none waiting.
pub fn picking(telescope: Str, stack: Stack) -> ExportCall<()> {
  nothing: Pick? = none
  Server.picks.pick(telescope, Seen.of(nothing), stack, "")
}

// Picks the first stack of M42 spacers that's proposed for a distance.
pub fn Owner.pick_for(self, distance: Distance, tolerance: Tolerance = 0.5) -> Pick {
  replaced = Seen.of(@listing().pick)
  @client.send(Server.picks.pick(@telescope, replaced, @stacks_for(distance, tolerance)[0], ""))
  @listing().pick else panic("it has just been picked")
}

// Picks that stack, and has a technician start its job.
pub fn Owner.started_for(
  self,
  distance: Distance,
  technician: TestClient,
  tolerance: Tolerance = 0.5,
) -> Pick {
  pick = @pick_for(distance, tolerance)
  technician.send(Server.fittings.start(@telescope, Seen.of(pick)))
  pick
}

// Picks that stack, and has a technician fit it.
pub fn Owner.fitted_for(
  self,
  distance: Distance,
  technician: TestClient,
  tolerance: Tolerance = 0.5,
) -> Fitting {
  _ = technician.send(
    Server.fittings.fit(@telescope, Seen.of(@started_for(distance, technician, tolerance)))
  )
  @listing().fitting else panic("it has just been fitted")
}

// Picks just this stack, and has a technician fit it.
pub fn Owner.gets_fitted(self, stack: Stack, technician: TestClient) {
  @client.send(picking(@telescope, stack))
  seen = Seen.of(@listing().pick)
  technician.send(Server.fittings.start(@telescope, seen))
  _ = technician.send(Server.fittings.fit(@telescope, seen))
}
