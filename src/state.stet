// What the server saves, and the rules that it follows. Rows are held in memory, and each change is
// synced to a log on disk before the reply is sent.
import time { Date }
import server/members
import server/private_rows { Private, Reader }
import server/saved_state { Tx }
import server/store
import ../share/confirming
import ../share/confirming { Confirmation }
import ../share/countries { Country, DayCount }
import ../share/days { Versions }
import ../share/years { Year }
import ./folders { Folder, HomesFile, PayrollFile, Statement }
import ./invitations { SentInvitation }
import ./roles { Role }

// A form shows the message that follows each `where`.
pub type UserName = Text
  where not it.is_blank() and it.char_count() <= 100, "Enter a name of up to 100 characters."

// An employee's id, and a year.
pub type YearKey = (Text, Year)

pub type State {
  // By user id. Show these to others, and not email addresses.
  pub names: store.Table<Text, UserName> = store.Table(),
  pub limits: store.Table<Year, Map<Country, DayCount>> = store.Table(),
  // A private row's owner is the employee that it's about.
  pub statements: store.Table<YearKey, Private<Statement>> = store.Table(),
  pub payroll: store.Table<YearKey, Private<PayrollFile>> = store.Table(),
  pub confirmations: store.Table<YearKey, Private<Confirmation>> = store.Table(),
  pub revisions: store.Table<YearKey, Private<Int>> = store.Table(),
  // By the invitee's id, until they accept.
  pub invitations: store.Table<Text, SentInvitation> = store.Table(),
  // By user id, the day on which someone was disabled, for as long as they are.
  pub departures: store.Table<Text, Date> = store.Table(),
  pub homes: store.Table<Text, Private<HomesFile>> = store.Table(),  // By the employee's id.
}

pub State is store.Tables

// What's saved about an employee's year. Claims go by this, and not by the code that reads it.
pub spec fn State.saved_folder(self, employee_id: Text, year: Year) -> Folder {
  key = (employee_id, year)
  reader = private_rows.read_as(employee_id)
  Folder {
    year,
    statement: @statements.row(key)?.read(reader) else Statement {},
    payroll: @payroll.row(key)?.read(reader) else PayrollFile {},
    confirmation: @confirmations.row(key)?.read(reader),
    revision: @revisions.row(key)?.read(reader) else 0,
  }
}

pub spec fn State.saved_homes(self, employee_id: Text) -> HomesFile {
  @homes.row(employee_id)?.read(private_rows.read_as(employee_id)) else HomesFile {}
}

pub spec fn State.keeps_homes(self, was: State) -> Bool {
  every id: Text { identical(@saved_homes(id), was.saved_homes(id)) }
}

pub spec fn State.keeps_others_homes(self, was: State, employee_id: Text) -> Bool {
  every id: Text {
    id == employee_id or identical(@saved_homes(id), was.saved_homes(id))
  }
}

// Whether the limits, and every year but that one, whoever's it is, are just as they were.
pub spec fn State.keeps_limits_and_other_years(
  self,
  was: State,
  employee_id: Text,
  year: Year,
) -> Bool {
  @keeps_limits(was) and every id: Text, other: Year {
    (id == employee_id and other == year)
      or identical(@saved_folder(id, other), was.saved_folder(id, other))
  }
}

pub spec fn State.keeps_years(self, was: State) -> Bool {
  every id: Text, year: Year {
    identical(@saved_folder(id, year), was.saved_folder(id, year))
  }
}

pub spec fn State.keeps_limits(self, was: State) -> Bool {
  every year: Year { identical(@saved_limits(year), was.saved_limits(year)) }
}

pub spec fn State.saved_limits(self, year: Year) -> Map<Country, DayCount> {
  @limits.row(year) else Map()
}

// Returns the year of the employee whom the reader is for. It's blank until someone writes in it.
pub fn State.folder(self, reader: Reader, year: Year) -> Folder {
  claim identical(result, @saved_folder(reader.owner, year))

  key = (reader.owner, year)
  Folder {
    year,
    statement: @statements.get(key)?.read(reader) else Statement {},
    payroll: @payroll.get(key)?.read(reader) else PayrollFile {},
    confirmation: @confirmations.get(key)?.read(reader),
    revision: @revisions.get(key)?.read(reader) else 0,
  }
}

pub const database = saved_state.Database<State>.new()

// Users sign in with an email address that they've shown is theirs. Their session is in a cookie.
pub const store_options: saved_state.Options = saved_state.Options {
  members: members.Options {
    token_transport: :cookie,
    names: :confirmed_emails,
    // So that an admin who leaves can be removed by another. Any admin can then demote or disable
    // the rest.
    top_role: Role.admin.rank(),
  },
}

pub State is saved_state.Stored {
  keeps_members = true
  keeps_jobs = true
  staff_role = Role.clerk.rank()  // The lowest rank for an export that takes `Staff`.

  // This runs after every change, whichever mutation made it. If a rule is broken, nothing is
  // saved. `stet prove` shows that no mutation breaks one that's followed by `proved require`. Each
  // is worked out by a function below, under the same heading.
  fn rules(before: State, after: State, edit tx: Tx) {
    // A new table won't compile until it's listed here, so that it isn't left without a rule.
    State {
      names: _,
      limits: _,
      statements: _,
      payroll: _,
      confirmations: _,
      revisions: _,
      invitations: _,
      departures: _,
      homes: _,
    } = after

    // Names, leavers and invitations
    kept_names = tx.keeps_rule(
      "only a clerk can set someone else's name",
      names_by_owner_or_clerk(before, after, tx),
    )
    proved require kept_names

    tx.guard_rule(
      "someone is marked as having left just while they're disabled",
      departures_match_accounts(before, after, tx),
    )

    kept_ended = tx.keeps_rule(
      "an invitation stays ended until it's withdrawn or sent again",
      invitations_stay_ended(before, after, tx),
    )
    proved require kept_ended

    tx.guard_rule(
      "nobody gets in by an invitation that has ended",
      not is_by_ended_invitee(before, tx),
    )

    // Limits
    kept_limits = tx.keeps_rule("only a clerk sets a limit", limits_by_clerk(before, after, tx))
    proved require kept_limits

    kept_apart = tx.keeps_rule(
      "no change touches both a limit and someone's year",
      limits_or_years(before, after),
    )
    proved require kept_apart

    // Homes
    kept_homes = tx.keeps_rule(
      "only a clerk changes a home, and never her own",
      homes_by_another_clerk(before, after, tx),
    )
    proved require kept_homes

    kept_homes_apart = tx.keeps_rule(
      "a change to someone's homes touches no year and no limit",
      homes_alone(before, after),
    )
    proved require kept_homes_apart

    // The employee's entries
    kept_entries = tx.keeps_rule(
      "only the employee changes her own entries",
      entries_by_owner(before, after, tx),
    )
    proved require kept_entries

    kept_while_open =
      tx.keeps_rule("a confirmed year's entries don't change", entries_while_open(before, after))
    proved require kept_while_open

    // Confirmations
    kept_confirmations = tx.keeps_rule(
      "only the employee confirms or reopens her year",
      confirmations_by_owner(before, after, tx),
    )
    proved require kept_confirmations

    kept_revisions = tx.keeps_rule(
      "a year's revision rises with each Confirm and Reopen, and never falls",
      revisions_rise(before, after),
    )
    proved require kept_revisions

    kept_explained = tx.keeps_rule(
      "a year with an unexplained day isn't confirmed",
      confirmed_if_explained(before, after),
    )
    proved require kept_explained

    kept_account = tx.keeps_rule(
      "a confirmation holds the time, and the account as it was then",
      confirmations_hold_account(before, after, tx),
    )
    proved require kept_account

    // Payroll's records and reviews
    kept_payroll = tx.keeps_rule(
      "only a clerk changes payroll's side, and never in her own year",
      payroll_by_another_clerk(before, after, tx),
    )
    proved require kept_payroll

    kept_reviews = tx.keeps_rule(
      "a review is of a real disagreement, in a confirmed year or a leaver's",
      reviews_are_real(before, after),
    )
    proved require kept_reviews
  }

  // These are true of all the rows, so a new release also tests them as it starts.
  fn invariants(before: State, after: State, edit checks: saved_state.Checks) {
    State { names, statements, payroll, confirmations, revisions, homes, .. } = after

    // A row with another owner would read as blank, and the next save would then replace it.
    are_hers = statements.all_changes(before.statements, (key, _, row) => is_owned(key, row))
      and payroll.all_changes(before.payroll, (key, _, row) => is_owned(key, row))
      and confirmations.all_changes(before.confirmations, (key, _, row) => is_owned(key, row))
      and revisions.all_changes(before.revisions, (key, _, row) => is_owned(key, row))
      and homes.all_changes(before.homes, (id, _, row) => row is none or row?.owner == id)
    kept_owners = checks.keeps_rule("a private row's owner is the employee in its key", are_hers)
    proved require kept_owners

    about_someone = payroll.all_changes(
      before.payroll,
      (key, _, row) => row is none or names.has(key.0),
    )
      and homes.all_changes(before.homes, (id, _, row) => row is none or names.has(id))
      and names.all_changes(
        before.names,
        (id, _, name) => name is not none or (payroll.count_under(id) == 0 and not homes.has(id)),
      )
    kept_subjects =
      checks.keeps_rule("payroll keeps nothing about someone who has no account", about_someone)
    proved require kept_subjects
  }
}

// ## What the rules are written with

fn is_by_clerk(tx: Tx) -> Bool { tx.role >= Role.clerk.rank() }

// `all_changes` tests each row that was added, edited or removed. So a test that no row can pass
// holds just if there's no such row.
fn is_unchanged<K: store.SavedKey, V: Equal + Copy + Owned>(
  before: store.Table<K, V>,
  after: store.Table<K, V>,
) -> Bool {
  after.all_changes(before, (_, _, _) => false)
}

// Whether all that employees write about their years is as it was.
fn is_employees_side_unchanged(before: State, after: State) -> Bool {
  is_unchanged(before.statements, after.statements)
    and is_unchanged(before.confirmations, after.confirmations)
    and is_unchanged(before.revisions, after.revisions)
}

fn is_owned<T>(key: YearKey, row: Private<T>?) -> Bool { row is none or row?.owner == key.0 }

// ## Names, leavers and invitations

fn names_by_owner_or_clerk(before: State, after: State, tx: Tx) -> Bool {
  is_by_clerk(tx) or after.names.all_changes(before.names, (id, _, _) => id == tx.user_id)
}

fn departures_match_accounts(before: State, after: State, tx: Tx) -> Bool {
  after.departures.all_changes(before.departures, (id, _, left_on) => {
    (left_on is not none) == (tx.members.get(id)?.disabled == true)
  })
}

fn invitations_stay_ended(before: State, after: State, tx: Tx) -> Bool {
  after.invitations.all_changes(before.invitations, (id, was, row) => {
    if was?.has_ended != true { return true }
    sent = row else return not after.names.has(id)
    sent.has_ended or (is_by_clerk(tx) and sent.sender_id == tx.user_id)
  })
}

// Whoever is choosing a password or signing in is that change's user.
fn is_by_ended_invitee(before: State, tx: Tx) -> Bool {
  before.invitations.get(tx.user_id)?.has_ended == true
}

// ## Limits

fn limits_by_clerk(before: State, after: State, tx: Tx) -> Bool {
  is_by_clerk(tx) or is_unchanged(before.limits, after.limits)
}

fn limits_or_years(before: State, after: State) -> Bool {
  is_unchanged(before.limits, after.limits)
    or (is_employees_side_unchanged(before, after) and is_unchanged(before.payroll, after.payroll))
}

// ## Homes

fn homes_by_another_clerk(before: State, after: State, tx: Tx) -> Bool {
  after.homes.all_changes(before.homes, (id, _, _) => is_by_clerk(tx) and id != tx.user_id)
}

// Withdrawing an invitation deletes both the homes and the records of that person.
fn homes_alone(before: State, after: State) -> Bool {
  is_unchanged(before.homes, after.homes)
    or (is_unchanged(before.limits, after.limits)
      and is_employees_side_unchanged(before, after)
      and after.payroll.all_changes(before.payroll, (key, _, _) => not after.names.has(key.0)))
}

// ## The employee's entries

fn entries_by_owner(before: State, after: State, tx: Tx) -> Bool {
  after.statements.all_changes(before.statements, (key, _, _) => key.0 == tx.user_id)
}

fn entries_while_open(before: State, after: State) -> Bool {
  after.statements.all_changes(before.statements, (key, _, _) => {
    not before.confirmations.has(key) and not after.confirmations.has(key)
  })
}

// ## Confirmations

fn confirmations_by_owner(before: State, after: State, tx: Tx) -> Bool {
  after.confirmations.all_changes(before.confirmations, (key, _, _) => key.0 == tx.user_id)
    and after.revisions.all_changes(before.revisions, (key, _, _) => key.0 == tx.user_id)
}

fn revisions_rise(before: State, after: State) -> Bool {
  State { confirmations, revisions, .. } = after
  confirmations.all_changes(before.confirmations, (key, _, _) => is_revised(before, after, key))
    and revisions.all_changes(before.revisions, (key, _, _) => is_revised(before, after, key))
}

fn is_revised(before: State, after: State, key: YearKey) -> Bool {
  reader = private_rows.read_as(key.0)
  after.folder(reader, key.1).revision > before.folder(reader, key.1).revision
}

// This can go by the year as it was before, since the other rules stop a change that confirms it
// from editing it too.
fn confirmed_if_explained(before: State, after: State) -> Bool {
  after.confirmations.all_changes(before.confirmations, (key, _, row) => {
    row is none
      or before.folder(private_rows.read_as(key.0), key.1)
        .calendar()
        .all(day => not day.is_unexplained())
  })
}

fn confirmations_hold_account(before: State, after: State, tx: Tx) -> Bool {
  after.confirmations.all_changes(before.confirmations, (key, _, row) => {
    reader = private_rows.read_as(key.0)
    row is none
      or row?.read(reader) == Confirmation {
        at: tx.now,
        account: confirming.account_of(before.folder(reader, key.1).calendar()),
      }
  })
}

// ## Payroll's records and reviews

fn payroll_by_another_clerk(before: State, after: State, tx: Tx) -> Bool {
  after.payroll.all_changes(before.payroll, (key, _, _) => is_by_clerk(tx) and key.0 != tx.user_id)
}

fn reviews_are_real(before: State, after: State) -> Bool {
  after.payroll.all_changes(before.payroll, (key, _, row) => {
    reader = private_rows.read_as(key.0)
    file = row?.read(reader) else return true
    folder = before.folder(reader, key.1)
    was = folder.payroll.reviews
    may_review = is_confirmed_as_it_is(folder) or before.departures.has(key.0)
    file.reviews.all((date, review) => was.get(date) == review)
      or (may_review and file.reviews.all((date, review) => {
        was.get(date) == review or disagrees_as(folder, date, review.versions)
      }))
  })
}

// These two don't use the helpers that payroll.review does, so that a slip in one isn't in both.
fn is_confirmed_as_it_is(folder: Folder) -> Bool {
  folder.confirmation is some(given) and given.account == confirming.account_of(folder.calendar())
}

pub fn disagrees_as(folder: Folder, date: Date, versions: Versions) -> Bool {
  folder.statement.exceptions.get(date) == versions.exception
    and folder.payroll.records.get(date) == versions.record
    and versions.exception.status != versions.record.status
}
