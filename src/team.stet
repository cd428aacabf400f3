// Everyone's year at a glance, for a clerk.
import server/backend { Staff, User }
import server/members { Member }
import ../share/confirming
import ../share/confirming { Stage }
import ../share/countries { Country, DayCount }
import ../share/homes { Homes }
import ../share/totals
import ../share/totals { Total }
import ../share/totals_spec
import ../share/year_standing
import ../share/year_standing { YearStanding }
import ../share/years { Year }
import ./access
import ./account
import ./folders { Folder }
import ./limits
import ./roles { Role }
import ./state { database, State }

pub data Summary {
  key id: Text,
  name: Text,
  email: Text,
  has_left: Bool,
  stage: Stage,
  unexplained: Int,
  disputed: Int,
  abroad: Int,
  lives_in: List<Country>,
  is_home_missing: Bool,
  totals: List<Total>,
  standing: YearStanding,
}

spec fn Summary.is_true_to(
  self,
  folder: Folder,
  homes: Homes,
  year_limits: Map<Country, DayCount>,
) -> Bool {
  calendar = folder.calendar()
  totals_spec.are_right(@totals, calendar, homes, year_limits)
    and @stage == confirming.stage(calendar, folder.confirmation)
    and @unexplained == calendar.count(day => day.is_unexplained())
    and @disputed == calendar.count(day => day.is_in_dispute())
    and @abroad == totals.days_abroad(calendar)
    and @lives_in == homes.countries_in(folder.year)
    and @is_home_missing == (totals.days_without_home(calendar, homes) > 0)
    and @standing == year_standing.of(@totals, calendar, homes, year_limits)
}

// `limited` has the countries with a limit that year, in the usual order.
pub data Team { employees: List<Summary>, limited: List<Country> }

export query overview(staff: Staff, year: Year) -> Team {
  db = database.state()
  employees = summaries(db, User.of_staff(staff), database.members().list().items, year)
  year_limits = limits.in_year(db, year)
  Team { employees, limited: Country.all.filter(country => year_limits.has(country)) }
}

fn summaries(db: State, clerk: User, everyone: [Member], year: Year) -> List<Summary> {
  claim if clerk.role >= Role.clerk.rank() { succeeds }
  claim if succeeds {
    every it in result {
      it.is_true_to(
        db.saved_folder(it.id, year),
        db.saved_homes(it.id).homes,
        db.saved_limits(year),
      ) and it.has_left == db.departures.has(it.id)
    }
  }

  // Nobody is overlooked who still works here, or who left in that year or a later one.
  claim if succeeds {
    every member in everyone {
      if db.names.has(member.id)
          and (not member.disabled
            or (db.departures.row(member.id) is some(left_on) and left_on.year >= year))
          and member.role < Role.admin.rank() {
        any it in result { it.id == member.id }
      }
    }
  }

  var employees = List<Summary>()
  for member in everyone {
    if not db.names.has(member.id) { continue }  // They were invited after `db` was read.
    folder = access.folder(db, clerk, member.id, year)
    if not is_listed(db, member, folder) { continue }
    employees.push(summarize(db, member, folder, access.homes(db, clerk, member.id).homes))
  }

  employees
}

// Nobody should be chased for a year after they've left, and nor should whoever runs the server.
fn is_listed(db: State, member: Member, folder: Folder) -> Bool {
  was_still_here = db.departures.get(member.id) is some(left_on) and folder.year <= left_on.year
  is_expected = (not member.disabled or was_still_here) and member.role < Role.admin.rank()
  is_expected or not folder.is_blank()
}

fn summarize(db: State, member: Member, folder: Folder, homes: Homes) -> Summary {
  claim result.id == member.id and result.is_true_to(folder, homes, db.saved_limits(folder.year))
  claim result.has_left == db.departures.has(member.id)

  calendar = folder.calendar()
  year_limits = limits.in_year(db, folder.year)
  by_country = totals.by_country(calendar, homes, year_limits)
  Summary {
    id: member.id,
    name: account.name_of(db, member.id),
    email: member.name,
    has_left: db.departures.has(member.id),
    stage: confirming.stage(calendar, folder.confirmation),
    unexplained: calendar.count(day => day.is_unexplained()),
    disputed: calendar.count(day => day.is_in_dispute()),
    abroad: totals.days_abroad(calendar),
    lives_in: homes.countries_in(folder.year),
    is_home_missing: totals.days_without_home(calendar, homes) > 0,
    standing: year_standing.of(by_country, calendar, homes, year_limits),
    totals: by_country,
  }
}
