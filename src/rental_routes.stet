// The routes for moving into a unit and out of it, and for setting its rent and its due day.
import error
import json { Json }
import time { Date }
import server/http { Request, Response, SignedIn, Staff }
import server/verbs { Verbs }
import ./access
import ./account { Account }
import ./billing
import ./entries { Charge }
import ./policy { Step }
import ./rent { DueDay, Rate, Refusal, Rent }
import ./site { Label }
import ./site_clock
import ./state { database, State }
import ./stray_input
import ./tenancy { Rental }

pub fn add_routes(edit router: http.Router<Text>) {
  router.write("POST /rentals", move_in)
  router.read("GET /rentals/:rental", show_rental)
  router.write("POST /rentals/:rental/end", move_out)
  router.write("PUT /rentals/:rental/rent", put_rent)
  router.write("PUT /rentals/:rental/due-day", put_due_day)
}

pub data NoticeView { step: Step, delivered_on: Date, last_waiting_day: Date }

pub data RentalView {
  id: Text,
  tenant: Text,
  unit: Text,
  is_ended: Bool,
  balance_cents: Int,
  disputed_cents: Int,
  overdue_cents: Int,
  notices: List<NoticeView>,
  steps: List<Step>,  // those that are in force today
  next_rent: Charge?,
}

pub RentalView is Json { writes_null = true }

pub fn view(id: Str, rental: Rental, today: Date) -> RentalView {
  RentalView {
    id,
    tenant: rental.tenant,
    unit: rental.unit,
    is_ended: rental.is_ended,
    balance_cents: rental.account.balance(),
    disputed_cents: rental.account.disputed(),
    overdue_cents: rental.account.overdue(today),
    notices: rental.account.notices.map(notice => NoticeView {
      step: notice.step,
      delivered_on: notice.delivered_on,
      last_waiting_day: notice.last_waiting_day(),
    }),
    steps: Step.all.filter(step => rental.is_under(step, today)),
    next_rent: rental.next_rent(),
  }
}

data NewRental is Json { tenant: Text, unit: Label }

fn move_in(staff: Staff<Text>, request: Request, new: NewRental) -> Response {
  database.write(request, staff, (state, tx) => {
    claim succeeds
      == (access.is_staff(old tx)
        and (old state).tenants.has(new.tenant)
        and (old state).units.has(new.unit)
        and not (old state).is_rented(new.unit)
        and not (old state).is_reported_locked(new.unit))

    access.check_staff(tx)
    if not state.tenants.has(new.tenant) { fail error.not_found("There is no such tenant.") }
    if not state.units.has(new.unit) { fail error.not_found("There is no such unit.") }
    if state.rental_of(new.unit) is not none {
      fail error.conflict("That unit is already rented.", code: "unit_taken")
    }

    if state.is_overlocked(new.unit) {
      fail error.conflict("Take that unit's overlock off first.", code: "unit_overlocked")
    }

    id = tx.new_id()
    rental = Rental { tenant: new.tenant, unit: new.unit, account: Account() }
    state.rentals.insert(id, rental)
    http.json_of(201, view(id, rental, site_clock.at(tx.now).date))
  })
}

fn show_rental(caller: SignedIn<Text>, request: Request, rental: Str) -> RentalView {
  today = site_clock.today()
  database.read(request, state => rental_reply(state, caller, rental, today))
}

pub fn rental_reply(state: State, caller: SignedIn<Text>, id: Str, today: Date) -> RentalView {
  view(id, access.rental(state, caller, id), today)
}

fn move_out(staff: Staff<Text>, request: Request, rental: Str, body: http.Body) -> Response {
  stray_input.refuse(request, body)
  database.write(request, staff, (state, tx) => {
    claim if succeeds { state.rentals.row(rental) is some(ended) and ended.is_ended }

    access.check_staff(tx)
    today = site_clock.at(tx.now).date
    billing.post_rents(edit state, rental, today, tx.now)
    var row = error.found(state.rentals.get(rental))
    row.is_ended = true
    state.rentals.put(rental, row)
    http.json_of(200, view(rental, row, today))
  })
}

fn put_rent(staff: Staff<Text>, request: Request, rental: Str, rate: Rate) -> Response {
  write_rent_change(staff, request, rental, :terms(rate))
}

data NewDueDay is Json { day: DueDay }

fn put_due_day(staff: Staff<Text>, request: Request, rental: Str, new: NewDueDay) -> Response {
  write_rent_change(staff, request, rental, :due_day(new.day))
}

type RentChange = terms(Rate) | due_day(DueDay)

fn write_rent_change(
  staff: Staff<Text>,
  request: Request,
  id: Str,
  change: RentChange,
) -> Response {
  database.write(request, staff, (state, tx) => {
    access.check_staff(tx)
    today = site_clock.at(tx.now).date

    // A rent that has fallen due keeps its amount and its day, even if billing hasn't got to it.
    billing.post_rents(edit state, id, today, tx.now)
    change_rent(edit state, id, change, today)

    // The change may have made a rent due today, and billing won't run again until midnight.
    billing.post_rents(edit state, id, today, tx.now)
    http.json_of(200, view(id, error.found(state.rentals.get(id)), today))
  })
}

fn change_rent(edit state: State, id: Text, change: RentChange, today: Date) {
  spec was = old state

  // Only this rental's row changes.
  claim identical(state, State { ..was, rentals: state.rentals })
  claim state.rentals.differs_only_at(was.rentals, id)

  // A move leaves what has been posted as it is: the account and each rent's pending fee.
  claim if succeeds and change is :due_day(day) {
    was.rentals.row(id) is some(before)
      and state.rentals.row(id) is some(after)
      and not before.is_ended
      and after == Rental { ..before, rent: after.rent }
      and before.rent is some(old_rent)
      and after.rent is some(rent)
      and rent.due_day() == day
      and rent.first == old_rent.first
      and rent.months_posted == old_rent.months_posted
      and rent.pending_fees == old_rent.pending_fees
  }

  var row = error.found(state.rentals.get(id))
  row.check_not_ended()
  var terms = row.rent else match change {
    :terms(rate) => Rent(rate)
    :due_day(_) => fail as_conflict(:rent_not_begun)
  }

  terms.date_old_raises(today, due_on => billing.posted_rent(state, id, due_on))
  match change {
    :terms(rate) => terms.set(rate, today) catch refusal { fail as_conflict(refusal) }
    :due_day(day) => terms.move_due_day(day, today) catch refusal { fail as_conflict(refusal) }
  }

  row.rent = terms
  state.rentals.put(id, row)
}

fn as_conflict(refusal: Refusal) -> error.Error {
  error.conflict("{refusal.message}", code: "{refusal}")
}
