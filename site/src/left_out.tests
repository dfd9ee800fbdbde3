import ./samples { finch }

test "a listing is left out while either reason holds, and undoing one leaves the other" {
  customized = Car { ..finch(1), remark: :customized }
  var both = LeftOut {}
  expect not both.has(customized)
  both.set_remark(:customized, true)
  both.set_single(1, true)
  expect not both.has(finch(2)) and not both.has(Car { ..finch(2), remark: :serviced })

  var unticked = copy both, brought_back = both
  unticked.set_remark(:customized, false)
  brought_back.set_single(1, false)
  expect unticked.has(customized) and brought_back.has(customized)
  unticked.set_single(1, false)
  expect not unticked.has(customized)
}

test "singles keep their order, and one that's left out twice comes back at once" {
  var left_out = LeftOut {}
  for id in [7, 3, 7, 9, 5] { left_out.set_single(id, true) }
  left_out.set_single(7, false)
  expect left_out.singles.keys() == [3, 9, 5]
}
