// After a test photograph, she keeps the fitted rings and changes only the shims.
import server/scenarios
import ../share/rings { ranch }
import ../share/stacks { Distance, Need, Piece, Stack, Tolerance }
import ./drawers
import ./finder
import ./main { play }
import ./sample_ranch { in_brief, open_shim_ranch, Owner, picking }
import ./samples { female, loaner, male, need_of, own, shim, spacer }

with scenarios

fn kept(owner: Owner, distance: Distance, tolerance: Tolerance) -> List<Text> {
  in_brief(
    owner.client.send(
      Server.finder.propose_shims(owner.telescope, distance, tolerance, :fewest_pieces)
    )
  )
}

test "only the shims change, and the nearest miss keeps the rings too" {
  play(() => {
    (tom, ann, _) = open_shim_ranch()
    _ = tom.send(Server.drawers.add(ranch, spacer(31.6)))
    expect kept(ann, 31, 0).is_empty()
    expect ann.fitted_for(31.2, tom, 0).stack.tags() == "L2 + R1 + L1"

    expect ann.finds(need_of(31.6, 0.1)) == ["L5: 31.60", "L3 + R1 + L1: 31.50"]
    expect kept(ann, 31.6, 0.1) == ["L3 + R1 + L1: 31.50", "L2 + L3 + R1 + L1: 31.70"]
    expect kept(ann, 31, 0) == ["R1 + L1: 31.00"]
    expect kept(ann, 32, 0.1) == ["missed by -0.30"]
    expect kept(ann, 21, 0) == ["missed by 10.00"] and kept(ann, 20.99, 0).is_empty()
  })
}

test "moving a shim doesn't make a different stack, but changing it does" {
  play(() => {
    (tom, ann, _) = open_shim_ranch()
    fitted = ann.fitted_for(31.2, tom, 0).stack
    var pieces = copy fitted.pieces
    pieces.swap(0, 1)
    expect ann.client.send(picking(ann.telescope, Stack { ..fitted, pieces })) fails e
      and e.message == "That stack is already fitted."
    _ = ann.pick_for(each(31, 31.5, 31.7), 0)
  })
}

// The finder would have put the longer ring first, and the shim at the telescope.
test "the rings keep their order and their way round, and a fitted shim keeps its joint" {
  play(() => {
    (tom, ann, _) = open_shim_ranch()
    need = Need { ..need_of(31.2, 0), telescope: female(:m42), camera: male(:m42) }
    pieces = [loaner(1, spacer(10)), own(1, spacer(21)), loaner(2, shim(0.2))].map(piece => Piece {
      ..piece,
      is_reversed: true,
    })

    ann.gets_fitted(Stack { need, pieces }, tom)

    [stack] = ann.client.send(Server.finder.propose_shims(ann.telescope, 31.7, 0, :closest)).stacks
      else panic("there's one choice")
    expect stack.need == Need { ..need, distance: 31.7 }
    expect stack.pieces[0].tag.label() == "L3" and stack.pieces[1..] == pieces
  })
}

test "she's offered her own shims and the free loaners, whoever searches" {
  play(() => {
    (tom, ann, bo) = open_shim_ranch()
    _ = tom.send(Server.drawers.add(ann.id, shim(0.4)))
    _ = tom.send(Server.drawers.add(bo.id, shim(0.1)))
    _ = ann.fitted_for(21, tom, 0)
    _ = bo.pick_for(10.5, 0)
    searcher = Owner { ..ann, client: each(copy ann.client, tom) }
    expect kept(searcher, 21, 2)
      == ["R1: 21.00", "R2 + R1: 21.40", "L2 + R1: 21.20", "R2 + L2 + R1: 21.60"]
    expect kept(Owner { ..ann, client: bo.client }, 21, 2) fails e and e.kind is :not_found
  })
}
