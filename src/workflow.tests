// Compares the server with a plain model of a year's whole life, from NOTES.md: answers from both
// sides, confirming, reviewing, reopening, leaving, coming back and restarts, in any order.
import server/scenarios { kill, start }
import ../share/confirming { Stage }
import ../share/days { Side }
import ./calendars
import ./helpers {
  add_week, confirm, confirm_from, entry, invited, records_from, reopen, review, set_exceptions,
  set_records, signed_in, year_of,
}
import ./limits
import ./main { play }
import ./people
import ./team

// With two days and two places, the steps often meet. Her usual week has Luxembourg for the Monday,
// and leaves the Tuesday open.
table Weekday | date: Str {
  monday      | "03-02"
  tuesday     | "03-03"
}

table Place  | code: Str {
  luxembourg | "LU"
  france     | "FR"
}

type Step =
  | answer(Side, Weekday, Place?)
  | confirm
  | refresh_phone
  | confirm_on_phone  // Her phone hears of no changes until it's refreshed.
  | refresh_office
  | record_in_office(Weekday, Place?)  // Nor does this screen of the clerk's.
  | reopen
  | review(Weekday, Side)
  | set_disabled(Bool)
  | restart

type Steps = List<Step> where it.size <= 14

data PlainDay {
  usual: Place?,
  hers: Place? = none,
  payrolls: Place? = none,
  reviewed: (Place?, Place?, Side)? = none,
}

fn PlainDay.own(self) -> Place? { [@hers, @payrolls, @usual].filter_map(it => it).first() }

fn PlainDay.differs(self) -> Bool {
  @hers is not none and @payrolls is not none and @hers != @payrolls
}

fn PlainDay.counted(self) -> Place? {
  if not @differs() { return @own() }
  if @reviewed == (@hers, @payrolls, Side.employee) { return @hers }
  if @reviewed == (@hers, @payrolls, Side.payroll) { @payrolls } else { none }
}

data PlainYear {
  days: List<PlainDay>,
  confirmed: List<Place?>? = none,
  is_disabled: Bool = false,
  // The account on her phone, unless she has confirmed or reopened since it saw that.
  on_phone: List<Place?>? = none,
  // The records on the clerk's screen, and whether that shows the confirmation that she has now.
  in_office: List<Place?> = [none, none],
  is_office_warned: Bool = false,
}

fn PlainYear.account(self) -> List<Place?> { @days.map(day => day.own()) }

fn PlainYear.records(self) -> List<Place?> { @days.map(day => day.payrolls) }

fn PlainYear.disputed(self) -> Int { @days.count(day => day.differs() and day.counted() is none) }

fn PlainYear.stage(self) -> Stage {
  if @confirmed is none { return :in_progress }
  if @confirmed != @account() { return :out_of_date }
  if @disputed() > 0 { :to_review } else { :complete }
}

// Returns whether the step is accepted.
fn PlainYear.take_step(edit self, step: Step) -> Bool {
  match step {
    :answer(:employee, _, _) | :confirm | :refresh_phone | :confirm_on_phone | :reopen
      if @is_disabled => return false
    :answer(:employee, _, _) if @confirmed is not none => return false
    :answer(:employee, day, place) => @days[Int(day)].hers = place
    :answer(:payroll, day, place) => @days[Int(day)].payrolls = place
    :refresh_phone => @on_phone = @account()
    :refresh_office => {
      @in_office = @records()
      @is_office_warned = @confirmed == @account()
    }
    :record_in_office(day, place) => {
      was = @days[Int(day)]
      undoes = @confirmed == @account() and PlainDay { ..was, payrolls: place }.own() != was.own()
      if @in_office != @records() or (undoes and not @is_office_warned) { return false }
      @days[Int(day)].payrolls = place
    }
    :confirm_on_phone if @on_phone != @account() => return false
    :confirm | :confirm_on_phone => {
      if @account().has(none) { return false }
      @confirmed = @account()
      @on_phone = none
      @is_office_warned = false
    }
    :reopen => if @confirmed.take() is not none { @on_phone = none }
    :review(day, side) => {
      may_review = @is_disabled or @confirmed == @account()
      if not may_review or not @days[Int(day)].differs() { return false }
      edit reviewed = @days[Int(day)]
      reviewed.reviewed = (reviewed.hers, reviewed.payrolls, side)
    }
    :set_disabled(is_disabled) => @is_disabled = is_disabled
    :restart => {}
  }

  true
}

// Generated steps seldom get as far as a review by themselves, so half the runs start there.
const to_a_dispute: List<Step> = [
  :answer(:employee, :tuesday, :france), :answer(:payroll, :tuesday, :luxembourg), :confirm,
  :review(:tuesday, :employee),
]

test "the server accepts, refuses and counts as a plain model does" (steps: Steps, is_far_on: Bool)
    with scenarios {
  set_time_limit(5m)
  compare_with_model(if is_far_on { to_a_dispute + steps } else { steps })
}

test "it does so if she leaves and comes back, whatever stage her year is in" with scenarios {
  to_a_stage = each(Step.restart, Step.reopen, Step.answer(:payroll, :monday, :france))
  compare_with_model(
    to_a_dispute + [
      to_a_stage,
      :set_disabled(true),
      :review(:tuesday, :payroll),
      :review(:monday, :payroll),
      :restart,
      :set_disabled(false),
      :review(:tuesday, :employee),
    ]
  )
}

test "it does so for a Confirm from her phone, whichever two steps that has missed" with scenarios {
  set_time_limit(5m)
  choices: List<Step> = [:confirm, :reopen, :answer(:payroll, :monday, :france)]
  (seen, first, second) = (choices[each(0..3)], choices[each(0..3)], choices[each(0..3)])
  compare_with_model(to_a_dispute + [seen, :refresh_phone, first, second, :confirm_on_phone])
}

test "it does so for a record from a screen that has missed whichever two steps" with scenarios {
  set_time_limit(5m)
  choices: List<Step> = [:confirm, :reopen, :answer(:payroll, :monday, :france)]
  (seen, first, second) = (choices[each(0..3)], choices[each(0..3)], choices[each(0..3)])
  compare_with_model(
    to_a_dispute + [
      seen,
      :refresh_office,
      first,
      second,
      :record_in_office(:monday, :france),
      :record_in_office(:monday, :luxembourg),
    ]
  )
}

fn compare_with_model(steps: List<Step>) {
  play(() => {
    ((_, id), clerk) = (invited("ann"), signed_in("admin"))
    var ann = signed_in("ann")
    clerk.send(Server.limits.add(2026, :france, 1))
    add_week(ann, "01-01", "12-31", "Off Off Off Off Off")
    add_week(ann, "03-02", "03-03", "LU ? ? ? ?")
    var model = PlainYear { days: [PlainDay { usual: :luxembourg }, PlainDay { usual: none }] }
    var phone = year_of(ann), office = clerk.send(Server.calendars.of_employee(id, 2026))
    model.on_phone = model.account()

    for step in steps {
      was_accepted = {
        match step {
          :answer(:employee, day, place) =>
            set_exceptions(ann, [day.date], place.map(it => entry(it.code)))
          :answer(:payroll, day, place) =>
            set_records(clerk, id, [day.date], place.map(it => entry(it.code)))
          :confirm => confirm(ann)
          :refresh_phone => phone = year_of(ann)
          :confirm_on_phone => ann.send(confirm_from(phone))
          :refresh_office => office = clerk.send(Server.calendars.of_employee(id, 2026))
          :record_in_office(day, place) =>
            clerk.send(records_from(office, [day.date], place.map(it => entry(it.code))))
          :reopen => if year_of(ann).confirmed_at is not none { reopen(ann) }
          :review(day, side) => review(clerk, id, day.date, side)
          :set_disabled(is_disabled) => {
            clerk.send(Server.people.set_disabled(id, is_disabled))
            if not is_disabled { ann = signed_in("ann") }
          }
          :restart => {
            kill()
            start([])
          }
        }

        true
      } catch refusal {
        is_shut_out = model.is_disabled and step is not :review(_, _) | :record_in_office(_, _)
        expect if is_shut_out {
          refusal.kind is :signed_out
        } else if step is :record_in_office(_, _)
            or (step is :confirm_on_phone and model.on_phone != model.account()) {
          refusal.code == "changed_elsewhere"
        } else {
          refusal.kind is :invalid
        }

        false
      }

      expect was_accepted == model.take_step(step)
      hers = if model.is_disabled {
        clerk.send(Server.calendars.of_employee(id, 2026))
      } else {
        year_of(ann)
      }

      clerks = clerk.send(Server.team.overview(2026)).employees[0]
      expect hers.stage == model.stage() and clerks.stage == model.stage()
      expect clerks.disputed == model.disputed() and clerks.totals == hers.totals

      france = hers.totals.first_where(it => it.country == :france) else never
      in_france = model.days.count(day => day.counted() == Place.france)
      expect france.worked.days == in_france and france.counted == france.worked
      expect france.standing().is_warning() == (in_france + model.disputed() > 1)
    }
  })
}
