// Posts the charges that nobody has to send.
part earlier/references

import error
import tasks
import time { Date }
import server/rules
import ./access
import ./account { Account }
import ./entries { Cents, Charge, Posting, Reference }
import ./late_fee { PendingFee }
import ./site_clock
import ./state { database, State }
import ./tenancy { Rental }

// Changes that overlap share a sync of the disk.
const rentals_at_once = 64

// Runs billing at once, and again whenever the facility's date changes. If that fails, the router
// starts this again. It isn't a `jobs.daily`, which would bill every rental in one change.
pub fn run_daily() {
  loop {
    billed_on = site_clock.today()
    run()
    while site_clock.today() == billed_on {
      if tasks.sleep(1s) is not :woke { return }
    }
  }
}

// Each rental is billed in a change of its own, so one that fails holds up no other, and a run that
// is cut short can simply be made again.
pub fn run() {
  ids = database.state().rentals.all_by(it => it.occupied_unit).keys()
  failures = tasks.map(ids, max_tasks: rentals_at_once, id => try_to_bill(id))
  for failure in failures {
    if failure is some(e) { fail e }
  }
}

fn try_to_bill(id: Text) -> error.Error? {
  database.change(rules.no_caller(), (state, tx) => {
    access.check_billing(tx)
    today = site_clock.at(tx.now).date
    post_rents(edit state, id, today, tx.now)
    post_fees(edit state, id, today, tx.now)
  }) catch e {
    return e
  }

  none
}

// Posts each of this rental's rents that is due by `today`, oldest first.
pub fn post_rents(edit state: State, id: Text, today: Date, now: Moment) {
  spec was = old state
  claim if succeeds { is_only_charged(state, was, id) }
  claim if succeeds { due_rent(state, id, today) is none }
  claim if due_rent(was, id, today) is none { identical(state, was) }

  while post_next_rent(edit state, id, today, now) {
    invariant if was.rentals.has(id) { is_only_charged(state, was, id) }
    invariant if due_rent(was, id, today) is none { identical(state, was) }
  }
}

// Returns false if no rent is due.
fn post_next_rent(edit state: State, id: Text, today: Date, now: Moment) -> Bool {
  spec was = old state
  claim succeeds == was.rentals.has(id)
  claim if succeeds { is_only_charged(state, was, id) }
  claim (succeeds and result) == (due_rent(was, id, today) is not none)
  claim if due_rent(was, id, today) is none { identical(state, was) }

  // The month is counted just as its rent is charged, and it keeps the present fee.
  claim if due_rent(was, id, today) is some(charge) {
    was.rentals.row(id) is some(before)
      and state.rentals.row(id) is some(after)
      and before.rent is some(old_rent)
      and after.rent is some(rent)
      and rent.months_posted == old_rent.months_posted + 1
      and rent.has_terms_of(old_rent)
      and match reference_for(was, id, rent_name(charge.due_on)) {
        some(reference) => is_posted(state, was, id, reference, charge, now)
          and after.account.has_gained(before.account, reference, charge)
          and if was.late_fee.cents == 0 {
            rent.pending_fees == old_rent.pending_fees
          } else {
            rent.pending_fees
              == old_rent.pending_fees + [
                PendingFee {
                  cents: was.late_fee.cents,
                  days_overdue: was.late_fee.days_overdue,
                  rent_bill: before.account.bill_count(),
                  rent_due_on: charge.due_on,
                  rent_posted_on: today,
                },
              ]
          }
        none => after.account == before.account
          and rent.pending_fees == old_rent.pending_fees
          and identical(state.journal, was.journal)
      }
  }

  (next, rent_bill) =
    error.found(state.rentals.read(id, it => (it.next_rent(), it.account.bill_count())))
  charge = next else return false
  if charge.due_on > today { return false }

  is_new =
    add_charge(edit state, id, AutoCharge { name: rent_name(charge.due_on), charge }, today, now)
  fee = Cents.of(state.late_fee.cents).map(cents => PendingFee {
    cents,
    days_overdue: state.late_fee.days_overdue,
    rent_bill,
    rent_due_on: charge.due_on,
    rent_posted_on: today,
  })

  var rental = error.found(state.rentals.get(id))
  edit rent = rental.rent else panic("a rent has just fallen due")
  rent.mark_posted(if is_new { fee } else { none })
  state.rentals.put(id, rental)
  true
}

fn post_fees(edit state: State, id: Text, today: Date, now: Moment) {
  spec was = old state
  claim if succeeds { is_only_charged(state, was, id) }
  claim if was.rentals.row(id)?.is_ended == true { identical(state, was) }

  // Nothing is charged but a pending fee that is drawn today, while the rental lasts.
  claim before add_charge(auto: auto) {
    was.rentals.row(id) is some(row)
      and not row.is_ended
      and row.rent is some(terms)
      and any fee in terms.pending_fees {
        fee.is_earned(row.account, today)
          and auto.name == fee_name(fee.rent_due_on)
          and auto.charge == Charge { cents: fee.cents, due_on: today }
          and auto.drawn_by == fee.rent_bill
      }
  }

  // Those stop being pending, and the others stay so.
  claim if was.rentals.row(id) is some(row) and not row.is_ended and row.rent is some(terms) {
    state.rentals.row(id)?.rent is some(left)
      and left.months_posted == terms.months_posted
      and left.has_terms_of(terms)
      and every fee in terms.pending_fees {
        left.pending_fees.has(fee) == not fee.is_earned(row.account, today)
      }
  }

  var rental = error.found(state.rentals.get(id))
  if rental.is_ended { return }
  edit rent = rental.rent else return
  drawn = rent.draw_fees(rental.account, today)
  if drawn.is_empty() { return }

  state.rentals.put(id, rental)
  spec rent_left = state.rentals.row(id)?.rent
  for fee in drawn {
    invariant is_only_charged(state, was, id) and state.rentals.row(id)?.rent == rent_left

    charge = Charge { cents: fee.cents, due_on: today }
    auto = AutoCharge { name: fee_name(fee.rent_due_on), charge, drawn_by: fee.rent_bill }
    _ = add_charge(edit state, id, auto, today, now)
  }
}

fn rent_name(due_on: Date) -> Text { "auto/rent/{due_on.year_month()}" }
fn fee_name(rent_due_on: Date) -> Text { "auto/late/{rent_due_on.year_month()}" }

// `name` is the reference that it should have. If it's a late fee, `drawn_by` is its rent's
// position.
data AutoCharge { name: Text, charge: Charge, drawn_by: Size? = none }

// Adds a charge to the rental's account and its journal. Returns false, and does nothing, if the
// rental already has a charge of this name.
fn add_charge(edit state: State, id: Text, auto: AutoCharge, today: Date, now: Moment) -> Bool {
  claim entry_count(state, id) == entry_count(old state, id) + if result { 1 } else { 0 }

  reference = reference_for(state, id, auto.name) else return false
  posting = Posting { reference, entry: :charge(auto.charge), by: entries.biller, at: now }
  var rental = state.rentals.get(id) else panic("the caller has found the rental")
  rental.account.post(reference, posting.entry, state.policy, today, auto.drawn_by) catch _ {
    panic("an account never refuses a charge")
  }

  state.rentals.put(id, rental)
  state.journal.insert((id, state.journal.count_under(id)), posting)
  true
}

spec fn due_rent(state: State, id: Text, today: Date) -> Charge? {
  rental = try state.rentals.row(id)
  rent = try rental.rent
  next = try rent.of_month(rent.months_posted)
  if rental.is_ended or next.due_on > today { none } else { next }
}

spec fn entry_count(state: State, id: Text) -> Int { state.journal.count_in(:under(id)) }

// The journal is that of `was` with this one charge more.
spec fn is_posted(
  state: State,
  was: State,
  id: Text,
  reference: Reference,
  charge: Charge,
  now: Moment,
) -> Bool {
  next = (id, entry_count(was, id))
  was.journal.row(next) is none
    and state.journal.row(next)
      == Posting { reference, entry: :charge(charge), by: "billing", at: now }
    and state.journal.differs_only_at(was.journal, next)
}

// Of the rental's row only the account and the rent differ, and the account only with the journal.
spec fn is_only_charged(state: State, was: State, id: Text) -> Bool {
  was.rentals.row(id) is some(before)
    and state.rentals.row(id) is some(after)
    and after == Rental { ..before, account: after.account, rent: after.rent }
    and after.keeps_months_of(before)
    and state.rentals.differs_only_at(was.rentals, id)
    and has_only_new_charges(state, was, id)
    and (entry_count(state, id) > entry_count(was, id) or after.account == before.account)
}

spec fn has_only_new_charges(state: State, was: State, id: Text) -> Bool {
  entry_count(state, id) >= entry_count(was, id) and every key: (Text, Int) {
    state.journal.row(key) == was.journal.row(key)
      or (was.journal.row(key) is none
        and state.journal.row(key) is some(row)
        and row.entry is :charge(_)
        and row.by == "billing")
  }
}
