const ten_pieces: List<Portion> = [Portion { order: 0, step: 0, pieces: 10 }]

test "a machine isn't idle before it's free" {
  station = Station.new(Machine { free_at: 50 })
  expect not station.is_idle(49) and station.is_idle(50)
  expect station.next_change(0) == 50 and station.next_change(50) is none
}

test "a lot stays on its machine until all of its labor is done" {
  var station = Station.new(Machine {})
  station.begin(0, ten_pieces, 1, Labor { skill: 3, seconds: 100 })
  station.book_labor(0, 60)
  expect station.needed_labor(59) is none
  expect station.needed_labor(500) == Labor { skill: 3, seconds: 40 }
  expect station.unload(500).is_empty() and not station.is_idle(500)

  station.book_labor(500, 540)
  expect station.unload(539).is_empty()
  expect station.unload(540) == ten_pieces and station.is_idle(540)
  expect station.unload(541).is_empty()
  expect station.runs[0].start == 0 and station.runs[0].end == 540
}

test "a run has a tool change only if another tool was mounted" {
  var station = Station.new(Machine { tool: 1 })
  for now, tool in [1, 2, 2, 1] {
    station.begin(now, ten_pieces, tool, Labor { skill: 3, seconds: 1 })
    station.book_labor(now, now + 1)
    _ = station.unload(now + 1)
  }

  expect station.runs.map(run => run.has_tool_change) == [false, true, false, true]
}
