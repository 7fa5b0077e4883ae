// Asks the server for proposals, with any rings or with the kept ones.
import ../../share/stacks { Distance, Need, Preference, Tolerance }
import ../../src/finder { Proposals }
import ./kept_rings { TakenOffWarning }

pub type Search = any_rings(Need) | kept_rings(ShimSearch)

// The kept rings decide the threads, so this has none.
pub data ShimSearch { distance: Distance, tolerance: Tolerance, take_offs_when_chosen: Int }

// Draws `show` with the answer, which is none until it has come. A view's query can't depend on a
// condition, so each kind of search has a view of its own.
pub view Searching(id: Text, search: Search, preference: Preference, show: view(Proposals?)) {
  match search {
    :any_rings(need) => <AnyRings id={id} need={need} preference={preference} show={show}/>
    :kept_rings(kept) => <KeptRings id={id} kept={kept} preference={preference} show={show}/>
  }
}

view AnyRings(id: Text, need: Need, preference: Preference, show: view(Proposals?)) {
  live answer = Server.finder.propose(id, need, preference)

  show(@answer)
}

view KeptRings(id: Text, kept: ShimSearch, preference: Preference, show: view(Proposals?)) {
  live answer = Server.finder.propose_shims(
    id,
    kept.distance,
    kept.tolerance,
    preference,
    take_offs: kept.take_offs_when_chosen,
  )

  // The search may hear of it before the rest of the page does.
  if @answer.failure?.code == "taken-off" { <TakenOffWarning/> } else { show(@answer) }
}
