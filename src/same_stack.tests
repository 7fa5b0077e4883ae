// A technician is never sent to swap a stack for one that's just like it.
import calls { Seen }
import test_tabs { css }
import server/scenarios
import ../share/stacks { Distance, Need, Piece, Stack }
import ./drawers
import ./main { play }
import ./page_steps { summaries }
import ./picks
import ./sample_ranch { open_ranch, Owner, picking, Stock, with_adapter, with_two_shim_sizes }
import ./samples { need_of, shim, spacer }

with scenarios

test "a ring that's fitted is proposed before its twin, and the same stack isn't picked again"
    with test_tabs {
  play(() => {
    (tom, ann, bo) = open_ranch(with_adapter)
    _ = tom.send(Server.drawers.add("ranch", spacer(10)))
    _ = bo.pick_for(10)
    fitting = ann.fitted_for(10, tom)
    _ = bo.pick_for(30)  // This frees L1.

    // The finder starts from the need that she last had met.
    tab = ann.client.open_tab(ann.address())
    tab.click("Find a stack")
    expect tab.texts(css(".piece .tag")) == ["L3"] and tab.is_visible("Fitted now")
    expect ann.client.send(picking(ann.telescope, fitting.stack)) fails e
      and e.message == "That stack is already fitted."
  })
}

test "a ring that's fitted is proposed before a twin that's only reserved" {
  play(() => {
    (tom, ann, bo) = open_ranch(with_adapter)
    _ = tom.send(Server.drawers.add("ranch", spacer(10)))
    _ = bo.pick_for(10)
    expect ann.fitted_for(10, tom).stack.tags() == "L3"
    _ = bo.pick_for(30)  // This frees L1.
    expect ann.pick_for(20).stack.tags() == "L3 + L1"
    expect ann.stacks_for(10).map(it => it.tags()) == ["L3"]
  })
}

test "a fitted shim is never swapped for its twin" {
  play(() => {
    (tom, ann, bo) = open_ranch(Stock { loaners: [spacer(10), shim(0.2), shim(0.2)] })
    _ = bo.pick_for(10.2, 0)
    expect ann.fitted_for(21.2, tom, 0).stack.tags() == "L3 + R1"
    _ = bo.pick_for(10, 0)  // This frees L2.
    expect ann.finds(need_of(21.2, 0)) == ["L3 + R1: 21.20"]
  })
}

test "the rings that are fitted can't be picked again in another order" with test_tabs {
  play(() => {
    (tom, ann, _) = open_ranch(with_adapter)
    _ = ann.fitted_for(10, tom)
    _ = tom.send(Server.drawers.add(ann.id, spacer(10)))
    fitted = ann.fitted_for(20, tom).stack
    tab = ann.client.open_tab(ann.address())
    tab.click("Find a stack")
    expect summaries(tab).size == 1 and tab.is_visible("Fitted now")

    shuffled = Stack { ..fitted, pieces: fitted.pieces.reversed() }
    expect ann.client.send(picking(ann.telescope, shuffled)) fails e
      and e.message == "That stack is already fitted."
  })
}

test "the rings that are fitted can be picked the other way round, for other threads" {
  play(() => {
    (tom, ann, _) = open_ranch(with_adapter)
    Stack { need, pieces } = ann.fitted_for(10, tom).stack
    turned = Stack {
      need: Need { ..need, telescope: need.camera, camera: need.telescope },
      pieces: [Piece { ..pieces[0], is_reversed: true }],
    }

    ann.client.send(picking(ann.telescope, turned))
  })
}

test "moving a shim doesn't make a different stack, but changing it does" {
  play(() => {
    (tom, ann, _) = open_ranch(with_two_shim_sizes)
    fitted = ann.fitted_for(31.2, tom, 0).stack
    var pieces = copy fitted.pieces
    pieces.swap(0, 1)
    expect ann.client.send(picking(ann.telescope, Stack { ..fitted, pieces })) fails e
      and e.message == "That stack is already fitted."
    _ = ann.pick_for(each(31, 31.5, 31.7), 0)
  })
}

// ## Whoever picks what

type Count = Int where 1 <= it <= 3
type Choice = Int where 0 <= it <= 2

// Someone picks one of the stacks of that many 10 mm rings, and may have it fitted.
data Turn { is_ann: Bool, rings: Count, choice: Choice, is_fitted: Bool }
type Turns = List<Turn> where it.size <= 20

test "a stack like the fitted one is proposed with the fitted rings, and can't be picked" (
  turns: Turns,
) {
  set_time_limit(2m)
  play(() => {
    (tom, ann, bo) = open_ranch(with_adapter)
    for owner in ["ranch", "ranch", copy ann.id, copy ann.id] {
      _ = tom.send(Server.drawers.add(owner, spacer(10)))
    }

    for turn in turns {
      owner = if turn.is_ann { ann } else { bo }
      offered = owner.stacks_for(Distance(10) * turn.rings)
      if offered.is_empty() { continue }
      (stack, had) = (offered[turn.choice % offered.size], owner.listing())
      reply = owner.client.post_call(Server.picks.pick(had.id, Seen.of(had.pick), stack, ""))
      is_new = had.fitting.map(it => parts(it.stack)) != parts(stack)
      expect reply.status() == if is_new { 200 } else { 400 }
      if is_new and turn.is_fitted { owner.start_and_fit(tom) }

      for each_owner in [copy ann, copy bo] { search_for_fitted(each_owner) }
    }
  })
}

fn search_for_fitted(owner: Owner) {
  had = owner.listing()
  fitted = had.fitting?.stack else return
  [alike] = owner.stacks_for(fitted.need.distance).filter(it => parts(it) == parts(fitted))
    else panic("it's proposed once")
  expect sorted_tags(alike) == sorted_tags(fitted)
  expect owner.client.send(Server.picks.pick(had.id, Seen.of(had.pick), alike, "")) fails e
    and e.message == "That stack is already fitted."
}

// What a stack is made of, whatever its order and whichever twins it has.
fn parts(stack: Stack) -> List<Text> {
  stack.pieces.map(it => Text("{it.tag.is_loaner} {it.ring.length}")).sorted()
}

fn sorted_tags(stack: Stack) -> List<Text> { stack.pieces.map(it => it.tag.label()).sorted() }
