import ./days { worked }
import ./homes { france }

test "Belgium's tile is only hidden from someone who lives elsewhere, and has no day there" {
  (in_france, blank) = (Homes { list: [france()] }, Day { date: years.first_day(2026) })
  expect not concerns_her(:belgium, 2026, [blank], in_france)
  expect concerns_her(:belgium, 2026, [blank], Homes {})
  expect concerns_her(:belgium, 2026, [Day { ..blank, record: worked(:belgium) }], in_france)
  expect concerns_her(:france, 2026, [blank], in_france)
}
