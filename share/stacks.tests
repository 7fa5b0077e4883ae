import ../src/samples { adapter, female, loaner, male, need_of, own, spacer }

test "a stack may be off by the tolerance, and no more" {
  expect meets(need_of(10), [own(1, spacer(each(9.5, 10.0, 10.5)))])
  expect not meets(need_of(10), [own(1, spacer(each(9.49, 10.51)))])
}

test "a wrong size, pitch or gender spoils any joint" {
  wrong_female = each(female(:m48), female(:m42_coarse), male(:m42))
  ring = each(adapter(5, wrong_female, male(:m42)), adapter(5, female(:m42), wrong_female.mate()))
  expect not meets(need_of(10), [own(1, ring), own(2, spacer(5))])
  expect not meets(need_of(10), [own(2, spacer(5)), own(1, ring)])
}

test "a ring can be turned round" {
  backward = own(1, adapter(10, male(:m42), female(:m42)))
  expect not meets(need_of(10), [copy backward])
  expect meets(need_of(10), [Piece { ..backward, is_reversed: true }])
}

test "no ring is used twice, but R1 and L1 are different rings" {
  expect not meets(need_of(15), [own(1, spacer(5)), own(2, spacer(5)), own(1, spacer(5))])
  expect meets(need_of(10), [own(1, spacer(5)), loaner(1, spacer(5))])
}

test "a stack has one to four rings" {
  count = each(0..=5)
  expect meets(need_of(0), List.filled_by(count, i => own(i, spacer(0)))) == (count is 1..=4)
}
