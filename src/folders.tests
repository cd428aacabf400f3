// Compares the rebuilt calendar's totals with a plain model, after any edits in any order.
import ../share/countries { Country, DayCount }
import ../share/days
import ../share/days { Side }
import ../share/homes { HomeCountry, home }
import ../share/statuses { Status }
import ../share/totals
import ../share/usual_weeks { Stretch }

// The edits are all in the first two weeks of April 2026, so that they often meet. The 1st is a
// Wednesday, and the 6th is Easter Monday.
type April = Int where 1 <= it <= 14
type FewDays = Int where 0 <= it <= 5
type Place = luxembourg | france | germany

type Step =
  | week(first: April, last: April, place: Place)
  | answer(side: Side, day: April, place: Place?)

fn april(day: April) -> Date { Date { year: 2026, month: 4, day } }

fn country_of(place: Place) -> Country { Country.from_name(place.name) else never }

fn folder_after(steps: [Step]) -> Folder {
  var folder = Folder {
    year: 2026,
    statement: Statement {},
    payroll: PayrollFile {},
    confirmation: none,
  }

  for step in steps {
    match step {
      :week(first, last, place) => {
        week = [some(Status.worked(country_of(place))); 5]
        folder.statement.weeks.add(Stretch {
          first: april(min(first, last)),
          last: april(max(first, last)),
          week,
        })
      }
      :answer(side, day, place) => {
        seen = Seen.of(days.entries_of(folder.calendar(), side))
        edit entries = if side is :employee {
          folder.statement.exceptions
        } else {
          folder.payroll.records
        }

        write_entries(edit entries, seen, [april(day)], place.map(it => Entry {
          status: :worked(country_of(it)),
        }))
      }
    }
  }

  folder
}

// Returns each place that has a say in the day. There are two if it's in dispute.
fn places_on(steps: [Step], date: April) -> Set<Place> {
  var usual: Place? = none, hers: Place? = none, payrolls: Place? = none
  for step in steps {
    match step {
      :week(first, last, place) if min(first, last) <= date <= max(first, last) => usual = place
      :answer(:employee, day, place) if day == date => hers = place
      :answer(:payroll, day, place) if day == date => payrolls = place
      else => {}
    }
  }

  if hers is none and payrolls is none and date is not 4 | 5 | 6 | 11 | 12 { hers = usual }
  Set.of([hers, payrolls].filter_map(place => place))
}

test "the totals match a plain model" (steps: List<Step>) {
  by_country = totals.by_country(folder_after(steps).calendar(), Homes {}, Map())
  fortnight = List.filled_by(14, i => places_on(steps, i + 1))
  for place in Place.all {
    total = by_country.first_where(it => it.country == country_of(place))
    expect (total?.worked.days else 0)
      == fortnight.count(places => places.has(place) and places.size == 1)
    expect (total?.worked.disputed else 0)
      == fortnight.count(places => places.has(place) and places.size == 2)
  }
}

// The model follows NOTES.md. It has no reviews, so each place that has a say is a version of the
// day.
test "the days against a limit match a plain model, wherever she lives" (
  steps: List<Step>,
  moves: Map<April, Place>,
  limit: FewDays,
) {
  var residence = Homes {}, limits = Map<Country, DayCount>()
  for day, place in moves {
    residence.add(home(HomeCountry.of(country_of(place)) else never, "{april(day)}"))
  }

  limits[:france] = limit
  var sure = List<Date>(), disputed = 0, lives_in: Place? = none
  for day in 1..=14 {
    if moves.get(day) is some(place) { lives_in = place }
    versions = places_on(steps, day)
    var against = 0
    for place in versions {
      if place is :france or (place is :germany and lives_in == Place.france) { against += 1 }
    }

    if 0 < against < versions.size { disputed += 1 } else if against > 0 { sure.push(april(day)) }
  }

  calendar = folder_after(steps).calendar()
  for total in totals.by_country(calendar, residence, limits) {
    if total.country == :france {
      expect total.counted.days == sure.size and total.counted.disputed == disputed
      expect totals.crossing_date(calendar, residence, total) == sure.get(limit)
    } else {
      expect total.counted == total.worked
    }
  }
}
