import ../share/drive { Drive }

const sent = Moment.epoch() + 1000h

test "a crew is overdue from exactly five minutes after it's due" {
  trip = Trip { from: "A", to: "B", is_return: each(false, true), drive: Drive { minutes: 12 } }
  report = Report { status: :moving(trip), since: sent }
  expect report.due() == sent + 12m
  expect report.is_expected(sent + 17m - 1us) and not report.is_expected(sent + 17m)
}

test "a move that was saved with no drive counts as 15 minutes" {
  expect Report { status: :moving(Trip { from: "A", to: "B" }), since: sent }.due() == sent + 15m
}

test "only a crew in transit is expected" {
  status = each(Status.off_duty, Status.free("A"), Status.busy, Status.on_break)
  expect not Report { status, since: sent }.is_expected(sent)
}

test "a crew has just moved until exactly 30 minutes after it arrives" {
  report = Report { status: :free("A"), since: sent, is_arrival: true }
  expect report.has_just_moved(sent) and report.has_just_moved(sent + 30m - 1us)
  expect not report.has_just_moved(sent + 30m)
}

test "a crew whose report was saved before arrivals were hasn't just moved" {
  expect not Report { status: :free("A"), since: sent }.has_just_moved(sent)
}
