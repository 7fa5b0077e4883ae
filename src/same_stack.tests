// A technician is never sent to swap a stack for one that's just like it.
import calls { Seen }
import server/scenarios
import ../share/stacks { Distance, Stack }
import ./drawers
import ./main { play }
import ./picks
import ./sample_ranch { open_ranch, Owner, with_adapter }
import ./samples { spacer }

with scenarios

type Count = Int where 1 <= it <= 3
type Choice = Int where 0 <= it <= 2

// Someone picks one of the stacks of that many 10 mm rings, and may have it fitted.
data Turn { is_ann: Bool, rings: Count, choice: Choice, is_fitted: Bool }
type Turns = List<Turn> where it.size <= 20

test "a stack like the fitted one is proposed with the fitted rings, and can't be picked" (
  turns: Turns,
) {
  set_time_limit(2m)
  play(() => {
    (tom, ann, bo) = open_ranch(with_adapter)
    for owner in ["ranch", "ranch", copy ann.id, copy ann.id] {
      _ = tom.send(Server.drawers.add(owner, spacer(10)))
    }

    for turn in turns {
      owner = if turn.is_ann { ann } else { bo }
      offered = owner.stacks_for(Distance(10) * turn.rings)
      if offered.is_empty() { continue }
      (stack, had) = (offered[turn.choice % offered.size], owner.listing())
      reply = owner.client.post_call(Server.picks.pick(had.id, Seen.of(had.pick), stack, ""))
      is_new = had.fitting.map(it => parts(it.stack)) != parts(stack)
      expect reply.status() == if is_new { 200 } else { 400 }
      if is_new and turn.is_fitted { owner.start_and_fit(tom) }

      for each_owner in [copy ann, copy bo] { search_for_fitted(each_owner) }
    }
  })
}

fn search_for_fitted(owner: Owner) {
  had = owner.listing()
  fitted = had.fitting?.stack else return
  [alike] = owner.stacks_for(fitted.need.distance).filter(it => parts(it) == parts(fitted))
    else panic("it's proposed once")
  expect sorted_tags(alike) == sorted_tags(fitted)
  expect owner.client.send(Server.picks.pick(had.id, Seen.of(had.pick), alike, "")) fails e
    and e.message == "That stack is already fitted."
}

// What a stack is made of, whatever its order and whichever twins it has.
fn parts(stack: Stack) -> List<Text> {
  stack.pieces.map(it => Text("{it.tag.is_loaner} {it.ring.length}")).sorted()
}

fn sorted_tags(stack: Stack) -> List<Text> { stack.pieces.map(it => it.tag.label()).sorted() }
