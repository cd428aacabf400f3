pub fn home(country: HomeCountry, first: Str) -> Home {
  Home { first: MovingDay.of(Date.parse(first) else never) else panic("out of range"), country }
}

pub fn france() -> Home { home(:france, "2020-01-01") }
pub fn belgium() -> Home { home(:belgium, "2026-03-04") }

fn homes_of(list: [Home]) -> Homes {
  var homes = Homes {}
  for it in list { homes.add(it) }
  homes
}

test "a home lasts, across years, until the next begins" {
  homes = homes_of([belgium(), france()])
  expect homes.country_on(Date { year: 2019, month: 12, day: 31 }) is none
  expect homes.country_on(Date { year: 2026, month: 3, day: 3 }) == Country.france
  expect homes.country_on(Date { year: 2026, month: 3, day: 4 }) == Country.belgium
  expect homes.list.map(it => homes.last_day_of(it)) == [Date.parse("2026-03-03"), none]
  expect homes.countries_in(2019).is_empty() and homes.countries_in(2025) == [:france]
  expect homes.countries_in(2026) == [:france, :belgium] and homes.countries_in(2099) == [:belgium]
}

// These are around the ends of a year, and so few that the steps often meet.
table Move      | date: Str {
  long_ago      | "2000-01-01"
  old_years_day | "2025-12-31"
  new_years_day | "2026-01-01"
  day_after     | "2026-01-02"
  end_of_year   | "2026-12-31"
  next_new_year | "2027-01-01"
}

type Place = luxembourg | france | belgium
type Step = move(Move, Place) | remove(Move)

test "the homes match a plain model that goes day by day" (steps: List<Step>) {
  var homes = Homes {}, moves = Map<Text, Country>()
  for step in steps {
    match step {
      :move(move, place) => {
        new = home(HomeCountry.of(Country.from_name(place.name) else never) else never, move.date)
        expect homes.has_one_from(new.first) == moves.has(move.date)
        if moves.has(move.date) { continue }
        homes.add(new)
        moves[move.date] = new.country
      }
      :remove(move) => {
        homes.remove(Date.parse(move.date) else never)
        _ = moves.swap_remove(move.date)
      }
    }
  }

  var lives_in: Country? = moves.get("2000-01-01")
  for year in [2025, 2026, 2027] {
    var countries = List<Country>()
    for date in years.dates_in(year) {
      if moves.get("{date}") is some(country) { lives_in = country }
      if lives_in is some(country) and not countries.has(country) { countries.push(country) }
      expect homes.country_on(date) == lives_in
    }

    expect homes.countries_in(year) == countries
  }
}
