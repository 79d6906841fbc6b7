// Ten pieces in front of the first of two steps.
fn ten_pieces() -> Lots {
  var lots = Lots.new(2)
  lots.expect_from(:delivery(100), 0, 10)
  lots.regroup(:delivery(100))
  lots
}

test "pieces can't be used until their own delivery has come" {
  var lots = Lots.new(2)
  lots.expect_from(:delivery(100), 0, 6)
  lots.expect_from(:delivery(200), 1, 4)
  expect lots.waiting == [0, 0, 0]
  lots.regroup(:delivery(200))
  expect lots.waiting == [0, 4, 0] and lots.has_more_coming(0)
}

test "lots from two machines are regrouped in front of the next step" {
  var lots = ten_pieces()
  lots.split_off(0, 7, 0)
  lots.split_off(0, 3, 1)
  lots.regroup(:machine(1))
  expect lots.waiting == [0, 3, 0] and lots.has_more_coming(1)
  lots.regroup(:machine(0))
  expect lots.waiting == [0, 10, 0] and not lots.has_more_coming(1)
}

test "an order is finished only when its last piece is" {
  var lots = ten_pieces()
  for (step, pieces) in [(0, 10), (1, 9), (1, 1)] {
    lots.split_off(step, pieces, 0)
    expect not lots.is_finished()
    lots.regroup(:machine(0))
  }

  expect lots.is_finished()
}
