// The yearly limits on days worked in each other country, which clerks set.
import calls { Edit, Seen }
import server/backend { Staff }
import ../share/countries { Country, DayCount, ForeignCountry, Limit }
import ../share/years { Year }
import ./state { State }

pub fn in_year(db: State, year: Year) -> Map<Country, DayCount> { db.limits.get(year) else Map() }

// `may_copy` is true if the year has no limits, and the one before has some.
pub data YearLimits { limits: List<Limit>, may_copy: Bool }

export query list(_: Staff, db: State, year: Year) -> YearLimits {
  saved = in_year(db, year)
  limits = Country.all.filter_map(country => {
    Limit { country: try ForeignCountry.of(country), days: try saved.get(country) }
  })

  YearLimits { limits, may_copy: saved.is_empty() and not year_before(db, year).is_empty() }
}

fn year_before(db: State, year: Year) -> Map<Country, DayCount> {
  in_year(db, Year.of(year - 1) else return Map())
}

// Whether that limit is now `days`, and every other limit of every year is as it was.
spec fn is_set(db: State, was: State, year: Year, country: Country, days: DayCount?) -> Bool {
  every any_year: Year, any_country: Country {
    db.saved_limits(any_year).get(any_country)
      == if any_year == year and any_country == country {
        days
      } else {
        was.saved_limits(any_year).get(any_country)
      }
  }
}

export mutation add(_: Staff, edit db: State, year: Year, country: ForeignCountry, days: DayCount) {
  claim if succeeds { db.keeps_years(old db) }
  claim if succeeds { is_set(db, old db, year, country, days) }

  var limits = in_year(db, year)
  if limits.has(country) {
    fail calls.invalid("{country.label} already has a limit for {year}.", field: "country")
  }

  limits[country] = days
  db.limits.put(year, limits)
}

export mutation change(
  _: Staff,
  edit db: State,
  year: Year,
  country: ForeignCountry,
  days: Edit<DayCount>,
) -> DayCount {
  claim if succeeds { db.keeps_years(old db) }
  claim if succeeds { is_set(db, old db, year, country, result) }

  var limits = in_year(db, year)
  saved = limits.get(country) else fail calls.invalid("Someone has removed that limit.")
  new_days = days.over(saved)
  limits[country] = new_days
  db.limits.put(year, limits)
  new_days
}

export mutation remove(_: Staff, edit db: State, year: Year, seen: Seen<Limit>) {
  claim if succeeds { db.keeps_years(old db) }
  claim if succeeds { is_set(db, old db, year, seen.value.country, none) }

  var limits = in_year(db, year)
  country = seen.value.country
  seen.check_unchanged(Limit { country, days: limits.get(country) else return })
  _ = limits.swap_remove(country)
  db.limits.put(year, limits)
}

export mutation copy_year_before(_: Staff, edit db: State, year: Year) {
  claim if succeeds { db.keeps_years(old db) }

  // No limit that was set is replaced, and no other year gains one.
  claim if succeeds {
    every any_year: Year, country: Country {
      if any_year != year or (old db).saved_limits(year).has(country) {
        db.saved_limits(any_year).get(country) == (old db).saved_limits(any_year).get(country)
      }
    }
  }

  if not in_year(db, year).is_empty() {
    fail calls.invalid("{year} already has limits, so nothing was copied.")
  }

  db.limits.put(year, year_before(db, year))
}
