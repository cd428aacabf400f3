import ./countries { Country }

pub fn worked(country: Country) -> Entry { Entry { status: :worked(country) } }

const tuesday = Date { year: 2026, month: 3, day: 3 }

test "an exception beats a record, which beats a holiday, which beats the usual week" {
  var day = Day { date: tuesday }
  expect day.is_unexplained()
  day.usual = Status.worked(:luxembourg)
  expect day.own_status() == Status.worked(:luxembourg) and not day.is_unexplained()
  day.holiday = "A holiday"
  expect day.own_status() == Status.away(:holiday)
  day.record = worked(:germany)
  expect day.counted_status() == Status.worked(:germany) and not day.is_in_dispute()
  day.exception = worked(:france)
  expect day.own_status() == Status.worked(:france)
  expect day.is_in_dispute() and day.counted_status() is none
}

test "notes that differ aren't a disagreement" {
  day = Day {
    date: tuesday,
    exception: Entry { ..worked(:spain), note: "Madrid" },
    record: worked(:spain),
  }

  expect day.disagreement() is none and day.counted_status() == Status.worked(:spain)
}

test "a review stops applying when a version changes" {
  versions = Versions { exception: worked(:france), record: worked(:germany) }
  review = Review { versions, counted: :payroll, reason: "", clerk_name: "Paul" }
  var day = Day { date: tuesday, exception: versions.exception, record: versions.record, review }
  expect day.counted_status() == Status.worked(:germany)
  day.exception = Entry { ..worked(:france), note: "The trip was canceled." }
  expect day.is_in_dispute()
  day.exception = none
  expect day.current_review() is none and day.counted_status() == Status.worked(:germany)
}

test "a question about a day in dispute is only left open if its versions answer it differently" {
  var day = Day { date: tuesday }
  expect day.was_abroad() is :no
  day.exception = worked(:france)
  expect day.was_abroad() is :yes
  day.record = worked(:germany)
  expect day.was_abroad() is :yes and day.verdict(status => status is :away(_)) is :no
  day.record = worked(:luxembourg)
  expect day.was_abroad() is :in_dispute
  versions = day.disagreement() else never
  day.review = Review { versions, counted: :payroll, reason: "", clerk_name: "Paul" }
  expect day.was_abroad() is :no
}

expect not Day { date: Date { year: 2026, month: 3, day: 7 } }.is_unexplained()
