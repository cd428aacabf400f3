// One employee's year, as the page shows it to her or to a clerk.
import server/backend { Now, Staff, User }
import ../share/confirming
import ../share/confirming { Change, Obstacle, Stage }
import ../share/days { Day, Side }
import ../share/homes { Homes }
import ../share/totals
import ../share/totals { Total }
import ../share/totals_spec
import ../share/usual_weeks { Stretch }
import ../share/years { Year }
import ./access
import ./account
import ./clock
import ./limits
import ./roles { Role }
import ./state { State }

pub data YearView {
  employee_id: Text,
  name: Text,
  has_left: Bool,
  year: Year,
  side: Side,    // The side that the viewer writes for.
  homes: Homes,  // Those of every year.
  homes_revision: Int,
  stretches: List<Stretch>,
  days: List<Day>,
  totals: List<Total>,
  stage: Stage,
  obstacle: Obstacle?,
  confirmed_at: Moment?,
  revision: Int,
  changes_since: List<Change>,
}

// Whether this is the employee's year as it's saved, counted against that year's limits. What
// follows from that is in `folders.an_answer_wins` and share/totals_lemmas.stet.
spec fn YearView.is_true_to(self, db: State, employee_id: Text, year: Year) -> Bool {
  folder = db.saved_folder(employee_id, year)
  @employee_id == employee_id
    and @has_left == db.departures.has(employee_id)
    and @year == year
    and @homes == db.saved_homes(employee_id).homes
    and @homes_revision == db.saved_homes(employee_id).revision
    and @stretches == folder.statement.weeks.stretches
    and folder.is_shown_by(@days)
    and totals_spec.are_right(@totals, @days, @homes, db.saved_limits(year))
    and @stage == confirming.stage(@days, folder.confirmation)
    and @confirmed_at == folder.confirmation?.at
    and @revision == folder.revision
    and @changes_since == (folder.confirmation?.changes_in(@days) else [])
}

export query mine(user: User, db: State, now: Now, year: Year) -> YearView {
  claim succeeds == db.names.has(user.id)
  claim if succeeds { result.is_true_to(db, user.id, year) }

  view_of(db, user, user.id, year, now)
}

export query of_employee(
  staff: Staff,
  db: State,
  now: Now,
  employee_id: Text,
  year: Year,
) -> YearView {
  claim if staff.role >= Role.clerk.rank() { succeeds == db.names.has(employee_id) }
  claim if succeeds { result.is_true_to(db, employee_id, year) }

  view_of(db, User.of_staff(staff), employee_id, year, now)
}

fn view_of(db: State, user: User, employee_id: Str, year: Year, now: Moment) -> YearView {
  folder = access.folder(db, user, employee_id, year)
  homes_file = access.homes(db, user, employee_id)
  days = folder.calendar()
  YearView {
    employee_id,
    name: account.name_of(db, employee_id),
    has_left: db.departures.has(employee_id),
    year,
    side: access.side_of(user, employee_id),
    homes: homes_file.homes,
    homes_revision: homes_file.revision,
    stretches: folder.statement.weeks.stretches,
    totals: totals.by_country(days, homes_file.homes, limits.in_year(db, year)),
    stage: confirming.stage(days, folder.confirmation),
    obstacle: confirming.obstacle(days, clock.today(now)),
    confirmed_at: folder.confirmation?.at,
    revision: folder.revision,
    changes_since: folder.confirmation?.changes_in(days) else [],
    days,
  }
}
