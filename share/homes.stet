// Where someone lives. A home lasts, across years, until her next one begins.
import calls
import time { Date }
import ./countries { Country }
import ./years
import ./years { Year }

pub type HomeCountry = Country where it != :elsewhere, "Choose one of the listed countries."

pub type MovingDay = Date where 2000 <= it.year <= 2099, "Choose a date from 2000 to 2099."

pub data Home { key first: MovingDay, country: HomeCountry }

// They're in date order, and no two begin on one date.
pub data Homes { list: List<Home> = [] } where are_in_order(@list)

fn are_in_order(list: [Home]) -> Bool {
  List.filled_by(list.size, i => i).all(i => i == 0 or list[i - 1].first < list[i].first)
}

proof fn order_is_total(list: [Home]) {
  require are_in_order(list)
  claim every i in 0..list.size, j in 0..i { list[j].first < list[i].first }

  if list.size > 0 { order_is_total(list[..list.size - 1]) }
}

// How many of the homes have begun by that date. This is a binary search, since it's asked for each
// day abroad of each employee.
fn Homes.begun_by(self, date: Date) -> Int {
  claim 0 <= result <= @list.size
  claim every i in 0..@list.size { (i < result) == (@list[i].first <= date) }

  proof order_is_total(@list)
  @list.partition_point(home => home.first <= date)
}

// Whether it's the last of her homes to have begun by that date.
pub spec fn Homes.is_home_on(self, home: Home, date: Date) -> Bool {
  @list.has(home)
    and home.first <= date
    and every other in @list { other.first <= home.first or other.first > date }
}

// Before her first home, she has none.
pub fn Homes.country_on(self, date: Date) -> Country? {
  claim (result is none) == every home in @list { home.first > date }
  claim result is none or any home in @list { @is_home_on(home, date) }
  claim every home in @list {
    if @is_home_on(home, date) { result == home.country }
  }

  begun = @begun_by(date)
  if begun == 0 { none } else { @list[begun - 1].country }
}

// The homes that she has on some date of the year.
pub fn Homes.in_year(self, year: Year) -> List<Home> {
  claim every home: Home {
    result.has(home) == any date: Date { date.year == year and @is_home_on(home, date) }
  }

  on_new_years_day = max(0, @begun_by(years.first_day(year)) - 1)
  @list[on_new_years_day..@begun_by(years.last_day(year))]
}

// The countries that she lives in during the year, in date order and each once.
pub fn Homes.countries_in(self, year: Year) -> List<Country> {
  var countries = List<Country>()
  for home in @in_year(year) {
    if not countries.has(home.country) { countries.push(home.country) }
  }

  countries
}

// The day before her next home begins, if there's another.
pub fn Homes.last_day_of(self, home: Home) -> Date? {
  @list.get(@begun_by(home.first))?.first.plus_days(-1)
}

pub fn Homes.has_one_from(self, date: Date) -> Bool { @list.any(home => home.first == date) }

// Refuses an edit of a home that's no longer as it was opened, since its date may be another's.
pub fn Homes.check_still_there(self, opened: Home?) {
  claim if succeeds {
    every home in @list { opened == home or opened?.first != home.first }
  }

  proof order_is_total(@list)
  if opened is some(home) and not @list.has(home) {
    fail calls.invalid(
      "Someone has changed or removed this home since you opened it. Cancel, and open it again."
    )
  }
}

// allow(slow-guard): the order is checked once for each save.
pub fn Homes.add(edit self, new: Home) {
  require not @has_one_from(new.first)
  claim every home: Home { @list.has(home) == (home == new or (old @list).has(home)) }

  begun = @begun_by(new.first)
  @list = @list[..begun] + [new] + @list[begun..]
}

pub fn Homes.remove(edit self, first: Date) {
  claim every home: Home {
    @list.has(home) == (home.first != first and (old @list).has(home))
  }

  // allow(slow-guard): the order is checked once for each save.
  @list.retain(home => home.first != first)
}
