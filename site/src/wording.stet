// How dates, counts and countries are written.
import locale
import time { Date }
import ../../share/countries { Country }

pub fn date(day: Date) -> Text { locale.date(day, :month_and_day) }

pub fn weekday_and_date(day: Date) -> Text { "{locale.date(day, :short_weekday)}, {date(day)}" }

pub fn span(first: Date, last: Date) -> Text {
  if first == last { weekday_and_date(first) } else { "{date(first)} – {date(last)}" }
}

pub fn days(count: Int) -> Text { count.with_noun("day", "days") }

pub fn country_list(list: [Country]) -> Text { list.map(country => country.label).join(", ") }

pub const weekdays: List<Text> = ["Monday", "Tuesday", "Wednesday", "Thursday", "Friday"]
