import ../src/samples { adapter, female, loaner, male, need_of, own, shim, spacer }

test "a stack may be off by the tolerance, and no more" {
  expect meets(need_of(10), [own(1, spacer(each(9.5, 10.0, 10.5)))])
  expect not meets(need_of(10), [own(1, spacer(each(9.49, 10.51)))])
}

test "a wrong size, pitch or gender spoils any joint" {
  wrong_female = each(female(:m48), female(:m42_coarse), male(:m42))
  ring = each(adapter(5, wrong_female, male(:m42)), adapter(5, female(:m42), wrong_female.mate()))
  expect not meets(need_of(10), [own(1, ring), own(2, spacer(5))])
  expect not meets(need_of(10), [own(2, spacer(5)), own(1, ring)])
}

test "a ring can be turned round" {
  backward = own(1, adapter(10, male(:m42), female(:m42)))
  expect not meets(need_of(10), [copy backward])
  expect meets(need_of(10), [Piece { ..backward, is_reversed: true }])
}

test "no ring is used twice, but R1 and L1 are different rings" {
  expect not meets(need_of(15), [own(1, spacer(5)), own(2, spacer(5)), own(1, spacer(5))])
  expect meets(need_of(10), [own(1, spacer(5)), loaner(1, spacer(5))])
}

test "a stack has one to four rings" {
  count = each(0..=5)
  expect meets(need_of(0), List.filled_by(count, i => own(i, spacer(0)))) == (count is 1..=4)
}

// These are numbered in their order, and meet their own length if anything does.
fn is_stack(rings: [Ring], need: Need = need_of(0)) -> Bool {
  pieces = List.filled_by(rings.size, i => own(i, rings[i]))
  meets(Need { ..need, distance: Distance(length_of(pieces)) }, pieces)
}

test "a stack has up to three shims besides its one to four rings" {
  (rings, shims) = (each(0..=5), each(0..=4))
  expect is_stack(List.filled(rings, spacer(5)) + List.filled(shims, shim(0.1)))
    == (rings is 1..=4 and shims <= 3)
}

test "a stack's length includes its shims, and no shim is used twice" {
  (ring, washer) = (own(1, spacer(21)), loaner(1, shim(0.2)))
  expect meets(need_of(21.2, 0), [copy ring, copy washer])
  expect not meets(need_of(21, 0), [copy ring, copy washer])
  expect not meets(need_of(21.4, 0), [copy washer, ring, washer])
}

test "each joint takes up to 1 mm of shims" {
  joint = each(0..=2)
  rings: List<Ring> = [spacer(5), spacer(0)]
  expect is_stack(rings[..joint] + [shim(0.5), shim(0.3), shim(0.2)] + rings[joint..])
  expect not is_stack(rings[..joint] + [shim(0.5), shim(0.3), shim(0.21)] + rings[joint..])
  expect is_stack([shim(1), spacer(5), shim(1), spacer(0), shim(1)])
}

test "a shim only goes on a joint of its own size" {
  (need, step_down) =
    (Need { ..need_of(0), telescope: male(:m48) }, adapter(5, female(:m48), male(:m42)))
  expect is_stack([shim(0.2, :m48), copy step_down, shim(0.2)], need)
  expect not is_stack([shim(0.2, each(:m42, :m54)), copy step_down], need)
  expect not is_stack([step_down, shim(0.2, each(:m48, :m42_coarse))], need)
}
