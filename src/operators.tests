const milling = 7

fn miller(shifts: [(Int, Int)]) -> Operator {
  Operator { skills: [milling], shifts: shifts.map(((start, end)) => Shift { start, end }) }
}

fn timesheet_at(now: Int, operator: Operator) -> Timesheet {
  var timesheet = Timesheet.new(operator)
  timesheet.advance(now)
  timesheet
}

test "an operator is free from a shift's start until just before its end" {
  now = each(0..60)
  timesheet = timesheet_at(now, miller([(40, 50), (10, 20)]))
  expect timesheet.is_free_for(milling, now) == (10 <= now < 20 or 40 <= now < 50)
  expect not timesheet.is_free_for(milling + 1, now)
}

test "shifts that overlap or lie inside one another count as one" {
  now = each(0..60)
  expect timesheet_at(now, miller([(30, 50), (10, 40), (15, 20)])).is_free(now) == (10 <= now < 50)
}

test "work goes on unbroken from a shift into overtime" {
  var timesheet = timesheet_at(10, miller([(20, 30), (10, 20), (25, 40)]))
  expect timesheet.work(0, milling, 10, 100) == 40
}

test "an operator is busy until the work is done" {
  var timesheet = timesheet_at(10, miller([(10, 20)]))
  expect timesheet.work(0, milling, 10, 4) == 14
  expect not timesheet.is_free(13) and timesheet.is_free(14)
  expect timesheet.next_change(10) == 14
}

test "work stops when the shift ends, and the next shift is the next change" {
  var timesheet = timesheet_at(18, miller([(10, 20), (40, 50)]))
  expect timesheet.work(0, milling, 18, 100) == 20
  timesheet.advance(20)
  expect timesheet.next_change(20) == 40
  timesheet.advance(50)
  expect timesheet.next_change(50) is none
}
