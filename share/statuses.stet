// What can be said of a day.
import time { Date }
import ./countries { Country }

// `code` is what fits in a square of the calendar.
pub table Absence | code: Str | label: Str {
  leave           | "Lv"      | "Leave"
  sick            | "Sick"    | "Sick"
  day_off         | "Off"     | "Day off"
  holiday         | "Hol"     | "Public holiday"
  not_employed    | "–"       | "Not employed"
}

pub type Status = worked(Country) | away(Absence)

pub fn Status.is_abroad(self) -> Bool { self is :worked(country) and country != :luxembourg }

pub fn Status.label(self) -> Text {
  match self {
    :worked(country) => country.label
    :away(absence) => absence.label
  }
}

// No two statuses have the same code, so a field can use it as its value.
pub fn Status.code(self) -> Text {
  match self {
    :worked(country) => country.code
    :away(absence) => absence.code
  }
}

pub fn all() -> List<Status> {
  Country.all.map(country => Status.worked(country)) + Absence.all.map(it => Status.away(it))
}

pub fn with_code(code: Str) -> Status? { all().first_where(status => status.code() == code) }

expect all().all(status => with_code(status.code()) == status)

pub type Note = Text where it.char_count() <= 200, "Keep the note to 200 characters."

// An answer about one date. The employee's are her exceptions, and payroll's are its records.
pub data Entry { status: Status, note: Note = "" }

pub data DatedEntry { key date: Date, entry: Entry }
