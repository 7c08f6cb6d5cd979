// Posts the charges that nobody has to send.
import error
import tasks
import time { Date }
import server/rules
import ./access
import ./account { Account }
import ./entries { Cents, Charge, Posting, Reference }
import ./late_fee { PendingFee }
import ./site_clock
import ./state { database, State }

// Changes that overlap share a sync of the disk.
const rentals_at_once = 64

// Runs billing at once, and again whenever the facility's date changes. If that fails, the router
// starts this again. It isn't a `jobs.daily`, which would bill every rental in one change.
pub fn run_daily() {
  loop {
    billed_on = site_clock.today()
    run()
    while site_clock.today() == billed_on {
      if tasks.sleep(1s) is not :woke { return }
    }
  }
}

// Each rental is billed in a change of its own, so one that fails holds up no other, and a run that
// is cut short can simply be made again.
pub fn run() {
  ids = database.state().rentals.all_by(it => it.occupied_unit).keys()
  failures = tasks.map(ids, max_tasks: rentals_at_once, id => try_to_bill(id))
  for failure in failures {
    if failure is some(e) { fail e }
  }
}

fn try_to_bill(id: Text) -> error.Error? {
  database.change(rules.no_caller(), (state, tx) => {
    access.check_billing(tx)
    today = site_clock.at(tx.now).date
    post_rents(edit state, id, today, tx.now)
    post_fees(edit state, id, today, tx.now)
  }) catch e {
    return e
  }

  none
}

// Posts each of this rental's rents that is due by `today`, oldest first.
pub fn post_rents(edit state: State, id: Text, today: Date, now: Moment) {
  while post_next_rent(edit state, id, today, now) {}
}

// Returns false if no rent is due.
fn post_next_rent(edit state: State, id: Text, today: Date, now: Moment) -> Bool {
  var rental = error.found(state.rentals.get(id))
  charge = rental.next_rent() else return false
  if charge.due_on > today { return false }

  edit rent = rental.rent else panic("a rent is coming")
  name = "auto/rent/{charge.due_on.year_month()}"
  rent_bill = rental.account.bill_count()
  is_posted = post(edit state, id, edit rental.account, name, charge, today, now)
  fee = Cents.of(state.late_fee.cents).map(cents => PendingFee {
    cents,
    days_overdue: state.late_fee.days_overdue,
    rent_bill,
    rent_due_on: charge.due_on,
    rent_posted_on: today,
  })

  rent.mark_posted(if is_posted { fee } else { none })
  state.rentals.put(id, rental)
  true
}

fn post_fees(edit state: State, id: Text, today: Date, now: Moment) {
  var rental = error.found(state.rentals.get(id))
  if rental.is_ended { return }
  edit rent = rental.rent else return
  drawn = rent.draw_fees(rental.account, today)
  if drawn.is_empty() { return }

  for fee in drawn {
    name = "auto/late/{fee.rent_due_on.year_month()}"
    charge = Charge { cents: fee.cents, due_on: today }
    _ = post(edit state, id, edit rental.account, name, charge, today, now)
  }

  state.rentals.put(id, rental)
}

// Adds a charge to the journal of rental `id` and to its account, which the caller has to store.
// Returns false, and does nothing, if the rental already has a charge of this name.
fn post(
  edit state: State,
  id: Text,
  edit account: Account,
  name: Str,
  charge: Charge,
  today: Date,
  now: Moment,
) -> Bool {
  reference = reference_for(state, id, name) else return false
  posting = Posting { reference, entry: :charge(charge), by: entries.biller, at: now }
  account.post(posting.reference, posting.entry, state.policy, today) catch _ {
    panic("an account never refuses a charge")
  }

  state.journal.insert((id, state.journal.count_under(id)), posting)
  true
}

// Staff may have used `name` before it was reserved. Returns none if that was for a charge.
fn reference_for(state: State, id: Text, name: Str) -> Reference? {
  var reference: Reference = name, number = 1
  while state.journal.find(it => it.reference, (id, reference)) is some((_, earlier)) {
    if earlier.entry is :charge(_) { return none }
    number += 1
    reference = "{name}/{number}"
  }

  reference
}
