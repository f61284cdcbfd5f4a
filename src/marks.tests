import ./history { at }

test "a mark's readings run from 5 minutes before it up to, but not including, 5 minutes after" {
  mark = Mark { at: at(each("2027-01-08T12:00:00Z", "2027-01-08T12:30:00Z")) }
  for offset in [-5m, 0s, 5m - 1ms] { expect containing(mark.at + offset) == mark }
  for offset in [-5m - 1ms, 5m, 15m] { expect containing(mark.at + offset) is none }
}
