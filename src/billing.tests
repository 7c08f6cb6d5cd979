import random
import ./entries { Entry }
import ./late_fee { LateFee }
import ./policy { default_policy, Step }
import ./rent { Rate, Rent }
import ./samples { charge, date, days_after, dispute, notice, payment, ruling }
import ./tenancy { Rental }

// The rental has these entries, and rent of $100 from 1 March. The late fee is $20 after 5 days.
fn with_entries(sent: [(Str, Entry)]) -> State {
  var state = State { late_fee: LateFee { cents: 2_000, days_overdue: 5 } }
  rent = Rent(Rate { cents: 10_000, from: date(3, 1) })
  state.rentals.put("r1", Rental { tenant: "ann", unit: "u2", account: Account(), rent })
  for (reference, entry) in sent { add_entry(edit state, reference, entry) }
  state
}

fn add_entry(edit state: State, reference: Str, entry: Entry, on: Date = date(3, 1)) {
  _ = state.rentals.update("r1", rental => {
    rental.account.post(reference, entry, default_policy, on)
  })

  posting = Posting { reference, entry, by: "sam", at: Moment.epoch() }
  state.journal.put(("r1", state.journal.size()), posting)
}

fn billed(state: State) -> List<Text> {
  state.journal.all().values().filter(row => row.by == "billing").map(row => "{row.reference}")
}

fn balance(state: State) -> Int? { state.rentals.get("r1")?.account.balance() }

test "a charge takes the money before a rent just if it was both posted and due before it" {
  (is_posted_first, due) = (each(true, false), each(date(2, 28), date(3, 1), date(3, 2)))
  damage = charge(10_000, due)
  var state = with_entries([("check-1", payment(10_000))])
  if is_posted_first { add_entry(edit state, "damage", damage) }
  post_rents(edit state, "r1", date(3, 1), Moment.epoch())
  if not is_posted_first { add_entry(edit state, "damage", damage) }
  post_fees(edit state, "r1", date(3, 6), Moment.epoch())
  expect billed(state).has("auto/late/2027-03") == (is_posted_first and due == date(2, 28))
}

test "a payment on the day that a rent is posted goes to it first just if it's recorded after it" {
  is_paid_first = each(true, false)
  var state = with_entries([("damage", charge(50_000, due: date(2, 28)))])
  if is_paid_first { add_entry(edit state, "check-1", payment(10_000)) }
  post_rents(edit state, "r1", date(3, 1), Moment.epoch())
  if not is_paid_first { add_entry(edit state, "check-1", payment(10_000)) }
  post_fees(edit state, "r1", date(3, 6), Moment.epoch())
  expect billed(state).has("auto/late/2027-03") == is_paid_first
}

test "a payment is in time for each rent that is waiting for its fee day" {
  var state = with_entries([])
  post_rents(edit state, "r1", date(4, 1), Moment.epoch())
  add_entry(edit state, "check-1", payment(10_000), on: date(4, 5))
  post_fees(edit state, "r1", date(4, 6), Moment.epoch())
  expect billed(state) == ["auto/rent/2027-03", "auto/rent/2027-04"] and balance(state) == 10_000
}

test "a rent that is no more than the fee draws none, whatever else is owed" {
  (fee, is_drawn) = each((9_999, true), (10_000, false))
  var state = with_entries([("damage", charge(50_000, due: date(2, 28)))])
  state.late_fee.cents = fee
  post_rents(edit state, "r1", date(3, 1), Moment.epoch())
  post_fees(edit state, "r1", date(3, 6), Moment.epoch())
  expect billed(state).has("auto/late/2027-03") == is_drawn
}

// Billing lists the rentals before it makes their changes.
test "a rental that ends while billing runs gets no rent or fee" {
  var state = with_entries([])
  post_rents(edit state, "r1", date(3, 1), Moment.epoch())
  _ = state.rentals.update("r1", rental => { rental.is_ended = true })
  post_rents(edit state, "r1", date(4, 1), Moment.epoch())
  post_fees(edit state, "r1", date(4, 1), Moment.epoch())
  expect billed(state) == ["auto/rent/2027-03"]
}

fn account_of(state: State) -> Account { state.rentals.get("r1")?.account else panic("it's there") }

// What is disputed of one month's rent, and whether that is then waived.
data Relief { due: Date, cents: Cents, is_waived: Bool }

fn Relief.grant(self, edit state: State, on: Date) {
  rent = rent_name(@due)
  add_entry(edit state, "dispute-{@due}", dispute(rent, @cents), on)
  if @is_waived {
    add_entry(edit state, "ruling-{@due}", ruling(rent, waived: @cents), on)
  }
}

// Bills three months with this fee, and then records the payment and each notice that counts.
fn with_notices_on(today: Date, fee: Cents, paid: Cents, from_the_start: [Relief]) -> State {
  var state = with_entries([])
  state.late_fee.cents = fee
  for on in date(3, 1).through(today) {
    post_rents(edit state, "r1", on, Moment.epoch())
    post_fees(edit state, "r1", on, Moment.epoch())
    for relief in from_the_start {
      if relief.due == on { relief.grant(edit state, on) }
    }
  }

  add_entry(edit state, "check-1", payment(paid), today)
  while account_of(state).notice_due(default_policy, today) is some(step) {
    add_entry(edit state, step.name, notice(step, delivered: today), today)
  }

  state
}

// Amounts are multiples of $20, or a cent less, so that they often meet exactly.
fn draw_cents(edit rng: random.Rng, up_to: Int) -> Cents {
  2_000 * (1 + rng.below(up_to / 2_000)) - rng.below(2)
}

test "disputing rents leaves just the notices that there would be if that had come before any fee" (
  seed: u64,
) {
  var rng = random.new(seed)
  (today, fee) = (date(5, 1 + rng.below(30)), draw_cents(edit rng, up_to: 8_000))
  paid = draw_cents(edit rng, up_to: 20_000)
  var reliefs = List<Relief>()
  for due in [date(3, 1), date(4, 1), date(5, 1)] {
    relief = Relief {
      due,
      cents: draw_cents(edit rng, up_to: 10_000),
      is_waived: rng.below(2) == 0,
    }

    if rng.below(4) > 0 { reliefs.push(relief) }
  }

  var state = with_notices_on(today, fee, paid, from_the_start: [])
  rng.shuffle(edit reliefs)
  granted_on = days_after(today, rng.below(15))
  for relief in reliefs { relief.grant(edit state, granted_on) }
  in_hindsight = with_notices_on(today, fee, paid, from_the_start: reliefs)
  expect account_of(state).notices.size == account_of(in_hindsight).notices.size
}
