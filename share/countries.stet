// The countries that someone can have worked in. Luxembourg and its neighbors come first, since
// lists are shown in this order.
pub table Country      | code: Str | label: Str {
  luxembourg           | "LU"      | "Luxembourg"
  belgium              | "BE"      | "Belgium"
  france               | "FR"      | "France"
  germany              | "DE"      | "Germany"
  austria              | "AT"      | "Austria"
  brazil               | "BR"      | "Brazil"
  bulgaria             | "BG"      | "Bulgaria"
  canada               | "CA"      | "Canada"
  china                | "CN"      | "China"
  croatia              | "HR"      | "Croatia"
  cyprus               | "CY"      | "Cyprus"
  czechia              | "CZ"      | "Czechia"
  denmark              | "DK"      | "Denmark"
  estonia              | "EE"      | "Estonia"
  finland              | "FI"      | "Finland"
  greece               | "GR"      | "Greece"
  hungary              | "HU"      | "Hungary"
  iceland              | "IS"      | "Iceland"
  india                | "IN"      | "India"
  ireland              | "IE"      | "Ireland"
  italy                | "IT"      | "Italy"
  japan                | "JP"      | "Japan"
  latvia               | "LV"      | "Latvia"
  liechtenstein        | "LI"      | "Liechtenstein"
  lithuania            | "LT"      | "Lithuania"
  malta                | "MT"      | "Malta"
  monaco               | "MC"      | "Monaco"
  morocco              | "MA"      | "Morocco"
  netherlands          | "NL"      | "Netherlands"
  norway               | "NO"      | "Norway"
  poland               | "PL"      | "Poland"
  portugal             | "PT"      | "Portugal"
  romania              | "RO"      | "Romania"
  singapore            | "SG"      | "Singapore"
  slovakia             | "SK"      | "Slovakia"
  slovenia             | "SI"      | "Slovenia"
  spain                | "ES"      | "Spain"
  sweden               | "SE"      | "Sweden"
  switzerland          | "CH"      | "Switzerland"
  united_arab_emirates | "AE"      | "United Arab Emirates"
  united_kingdom       | "GB"      | "United Kingdom"
  united_states        | "US"      | "United States"
  elsewhere            | "XX"      | "Another country"
}

pub fn Country.is_nearby(self) -> Bool { self is :luxembourg | :belgium | :france | :germany }

pub type ForeignCountry = Country where it != :luxembourg, "Days in Luxembourg have no limit."

pub type DayCount = Int where 0 <= it <= 366, "Enter a number of days from 0 to 366."

// The most days that an employee may work in a country in one year.
pub data Limit { key country: ForeignCountry, days: DayCount }
