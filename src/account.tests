import ./policy { default_policy, StepRule }
import ./samples { bounce, charge, date, days_after, dispute, notice, payment, ruling, withdrawal }

fn Account.record(edit self, reference: Str, entry: Entry, on: Date = date(3, 1)) {
  @post(reference, entry, default_policy, on)
}

// Without `on`, it's recorded on the day that it's delivered.
fn Account.record_notice(edit self, step: Step, delivered: Date, on: Date? = none) {
  @record(step.name, notice(step, delivered), on else delivered)
}

fn Account.record_all_notices(edit self, delivered: Date, policy: Policy = default_policy) {
  for step in Step.all { @post(step.name, notice(step, delivered), policy, delivered) }
}

fn Account.steps_on(self, today: Date) -> Int { Step.all.count(step => @is_under(step, today)) }

// March's rent of $100 is due on the 1st.
fn with_rent_due() -> Account {
  var account = Account()
  account.record("march", charge(10_000, due: date(3, 1)))
  account
}

test "a charge is overdue from the day after it's due" {
  account = with_rent_due()
  expect account.balance() == 10_000
  expect account.overdue(date(3, 1)) == 0
  expect account.overdue(date(3, 2)) == 10_000
}

test "payments go to the oldest charge, in whatever order the charges were posted" {
  var account = with_rent_due()
  account.record("february", charge(10_000, due: date(2, 1)))
  account.record("check-1", payment(10_500))
  expect account.overdue(date(3, 1)) == 0
  expect account.overdue(date(3, 2)) == 9_500
}

test "an overpayment is a credit toward the next charge" {
  var account = with_rent_due()
  account.record("check-1", payment(15_000))
  expect account.balance() == -5_000 and account.overdue(date(3, 2)) == 0
  account.record("april", charge(10_000, due: date(4, 1)))
  expect account.overdue(date(4, 2)) == 5_000
}

test "a payment can bounce once" {
  var account = with_rent_due()
  account.record("check-1", payment(10_000))
  account.record("return-1", bounce("check-1"))
  expect account.record("return-2", bounce("check-1")) fails :already_bounced
  expect account.record("return-3", bounce("march")) fails :unknown_payment
  expect account.overdue(date(3, 2)) == 10_000
}

test "a disputed amount isn't overdue, and a ruling waives it or brings it back" {
  var account = with_rent_due()
  account.record("dispute-1", dispute("march", 3_000))
  expect account.overdue(date(3, 2)) == 7_000
  expect account.balance() == 10_000 and account.disputed() == 3_000
  account.record("ruling-1", ruling("march", waived: 1_000))
  expect account.overdue(date(3, 2)) == 9_000
  expect account.balance() == 9_000 and account.disputed() == 0
}

test "no more is disputed or waived than was charged" {
  var account = with_rent_due()
  expect account.record("a", dispute("april", 1)) fails :unknown_charge
  expect account.record("b", dispute("march", 10_001)) fails :more_than_charged
  expect account.record("c", ruling("march", waived: 0)) fails :not_disputed
  account.record("d", dispute("march", 6_000))
  expect account.record("e", dispute("march", 1)) fails :already_disputed
  expect account.record("f", ruling("march", waived: 6_001)) fails :more_than_disputed
  account.record("g", ruling("march", waived: 6_000))
  expect account.record("h", dispute("march", 4_001)) fails :more_than_charged
}

// Each notice is delivered on the first day that the default policy allows.
fn with_all_notices() -> Account {
  var account = with_rent_due()
  account.record_notice(:curfew, delivered: date(3, 6))
  account.record_notice(:lockout, delivered: date(3, 11))
  account.record_notice(:overlock, delivered: date(3, 21))
  account
}

test "each step begins on the day after its waiting days" {
  account = with_all_notices()
  days = [date(3, 9), date(3, 10), date(3, 16), date(3, 17), date(3, 31), date(4, 1)]
  expect days.map(day => account.steps_on(day)) == [0, 1, 1, 2, 2, 3]
}

test "no debt narrows access without a notice" {
  expect with_rent_due().steps_on(days_after(date(3, 1), 99_999)) == 0
}

test "a notice is refused if it's early, out of order or not yet delivered" {
  var account = with_rent_due()
  expect account.notice_due(default_policy, date(3, 5)) is none
  expect account.notice_due(default_policy, date(3, 6)) == :curfew
  expect account.record_notice(
    :curfew,
    delivered: date(3, 5),
    on: date(3, 30),
  ) fails :not_overdue_enough
  expect account.record_notice(:lockout, delivered: date(3, 30)) fails :out_of_order
  expect account.record_notice(
    :curfew,
    delivered: date(3, 31),
    on: date(3, 30),
  ) fails :not_yet_delivered
  account.record_notice(:curfew, delivered: date(3, 30))
  expect account.record_notice(:curfew, delivered: date(3, 6), on: date(3, 30)) fails :out_of_order
}

test "a debt under the owner's minimum gets no notice" {
  var account = with_rent_due()
  account.record("check-1", payment(9_000))
  expect account.notice_due(default_policy, date(3, 30)) == :curfew
  account.record("check-2", payment(1))
  expect account.record_notice(:curfew, delivered: date(3, 30)) fails :not_overdue_enough
}

test "a step with a short wait doesn't cut an earlier step's longer one" {
  policy = Policy { ..default_policy, overlock: StepRule { days_overdue: 1, waiting_days: 0 } }
  var account = with_rent_due()
  account.record_all_notices(delivered: date(3, 11), policy: policy)
  expect [14, 15, 16, 17].map(day => account.steps_on(date(3, day))) == [0, 1, 1, 3]
}

test "part of a payment lifts no step, and the last cent lifts everything" {
  var account = with_all_notices()
  account.record("april", charge(10_000, due: date(4, 9)), on: date(4, 4))
  account.record("check-1", payment(9_999), on: date(4, 9))
  expect account.steps_on(date(4, 9)) == 3
  account.record("check-2", payment(1), on: date(4, 9))
  expect account.steps_on(date(4, 9)) == 0

  // April's rent is overdue now, but has had no notice.
  expect account.overdue(date(5, 29)) == 10_000 and account.steps_on(date(5, 29)) == 0
}

test "a dispute in time ends a notice if it leaves under the minimum unpaid" {
  (cents, left) = each((1_000, 3), (1_001, 2))
  var account = with_all_notices()
  account.record("check-1", payment(8_000), on: date(3, 31))
  account.record("dispute-1", dispute("march", cents), on: date(3, 31))
  expect account.notices.size == left and account.steps_on(date(4, 1)) == left
}

test "a payment is in time for a step that still waits for an earlier one" {
  policy = Policy { ..default_policy, overlock: StepRule { days_overdue: 1, waiting_days: 0 } }
  var account = with_rent_due()
  account.record_notice(:curfew, delivered: date(3, 6))
  account.record("april", charge(10_000, due: date(3, 8)), on: date(3, 8))
  account.record_notice(:lockout, delivered: date(3, 11))
  account.post("notice-3", notice(:overlock, delivered: date(3, 7)), policy, date(3, 11))
  account.record("check-1", payment(10_000), on: date(3, 16))
  expect account.notices.size == 2 and account.steps_on(date(5, 29)) == 2
}

test "after payment in full bounces, the notices begin again" {
  delivered = each(date(3, 6), date(4, 13))
  var account = with_all_notices()
  account.record("check-1", payment(10_000), on: date(4, 9))
  account.record("return-1", bounce("check-1"), on: date(4, 14))
  expect account.steps_on(date(5, 29)) == 0
  expect account.record_notice(:curfew, delivered, on: date(4, 15)) fails :spent_notice
  account.record_notice(:curfew, delivered: date(4, 14), on: date(4, 15))
  expect account.steps_on(date(4, 17)) == 0 and account.steps_on(date(4, 18)) == 1
}

test "a dispute of the whole debt lifts every step, even if it's later rejected" {
  var account = with_all_notices()
  account.record("dispute-1", dispute("march", 10_000), on: date(4, 9))
  expect account.steps_on(date(4, 9)) == 0
  account.record("ruling-1", ruling("march", waived: 0), on: date(4, 10))
  expect account.overdue(date(4, 10)) == 10_000 and account.steps_on(date(5, 29)) == 0
}

test "notices about a disputed charge don't carry over to a newer one" {
  var account = with_all_notices()
  account.record("april", charge(10_000, due: date(4, 1)), on: date(3, 30))
  account.record("dispute-1", dispute("march", 10_000), on: date(4, 9))
  expect account.overdue(date(4, 9)) == 10_000 and account.steps_on(date(4, 9)) == 0
  account.record("ruling-1", ruling("march", waived: 0), on: date(4, 10))
  expect account.record_notice(:curfew, delivered: date(3, 6), on: date(4, 10)) fails :spent_notice
}

test "a small dispute of a newer charge doesn't lift a step" {
  var account = with_all_notices()
  account.record("april", charge(10_000, due: date(4, 1)), on: date(3, 30))
  account.record("check-1", payment(10_000), on: date(4, 9))
  account.record("dispute-1", dispute("april", 1), on: date(4, 9))
  expect account.steps_on(date(4, 9)) == 3
}

test "what was waived since a notice counts toward a later dispute" {
  (cents, steps) = each((4_000, 3), (4_001, 0))
  var account = with_all_notices()
  account.record("dispute-1", dispute("march", 7_000), on: date(4, 9))
  account.record("ruling-1", ruling("march", waived: 5_000), on: date(4, 10))
  account.record("dispute-2", dispute("march", cents), on: date(4, 11))
  expect account.steps_on(date(4, 11)) == steps
}

test "what was in dispute when a notice was recorded never comes off its debt" {
  (waived, (fall, steps)) = (each(0, 2_000, 5_000), each((4_000, 1), (4_001, 0)))
  var account = with_rent_due()
  account.record("dispute-1", dispute("march", 5_000), on: date(3, 2))
  account.record_notice(:curfew, delivered: date(3, 6))
  account.record("ruling-1", ruling("march", waived), on: date(3, 20))
  account.record("dispute-2", dispute("march", 5_000 - waived + fall), on: date(3, 21))
  expect account.steps_on(date(3, 21)) == steps
}

test "a rejected dispute of one charge doesn't make up for a new dispute of another" {
  var account = with_rent_due()
  account.record("damage", charge(10_000, due: date(3, 1)))
  account.record("dispute-1", dispute("damage", 10_000), on: date(3, 2))
  account.record_notice(:curfew, delivered: date(3, 6))
  account.record("ruling-1", ruling("damage", waived: 0), on: date(3, 20))
  account.record("dispute-2", dispute("march", 9_001), on: date(3, 21))
  expect account.overdue(date(3, 21)) == 10_999 and account.steps_on(date(3, 21)) == 0
}

test "a fee goes with its rent by the amount that was charged, and staff's own charges never do" {
  (drawn_by, steps) = each<(Size?, Int)>((0, 0), (none, 1))
  var account = with_rent_due()
  account.post("fee", charge(5_000, due: date(3, 6)), default_policy, date(3, 6), drawn_by)
  account.record("dispute-1", dispute("fee", 2_000), on: date(3, 7))
  account.record("ruling-1", ruling("fee", waived: 2_000), on: date(3, 7))
  account.record("check-1", payment(5_000), on: date(3, 7))
  account.record_notice(:curfew, delivered: date(3, 11))
  account.record("dispute-2", dispute("march", 5_000), on: date(3, 20))
  expect account.overdue(date(3, 20)) == 3_000 and account.steps_on(date(3, 20)) == steps
}

test "each notice is judged again by the charges that were late enough for it" {
  var account = with_rent_due()
  account.record("fee", charge(5_000, due: date(3, 12)))
  account.record_all_notices(delivered: date(3, 22))
  account.record("dispute-1", dispute("march", 10_000), on: date(4, 9))
  expect account.steps_on(date(4, 9)) == 2
}

test "a charge that is posted after a notice neither props it up nor brings it down" {
  (disputed, steps) = each(("march", 0), ("february", 3))
  var account = with_all_notices()
  account.record("february", charge(10_000, due: date(2, 1)), on: date(4, 9))
  account.record("dispute-1", dispute(disputed, 10_000), on: date(4, 9))
  expect account.steps_on(date(4, 9)) == steps
}

test "a charge that is posted after a notice needn't be paid to meet it, and gets none of the money" {
  (due, (cents, left)) = (each(date(2, 1), date(3, 15)), each((9_001, 2), (9_000, 3)))
  var account = with_all_notices()
  account.record("fee", charge(1_000, due), on: date(3, 25))
  account.record("check-1", payment(cents), on: date(3, 25))
  expect account.notices.size == left
}

test "a charge that is posted between a notice's delivery and its recording has to be paid too" {
  var account = with_rent_due()
  account.record("fee", charge(1_000, due: date(3, 5)), on: date(3, 7))
  account.record_notice(:curfew, delivered: date(3, 6), on: date(3, 8))
  account.record("check-1", payment(10_000), on: date(3, 8))
  expect account.notices.size == 1
}

test "disputing a charge that was paid before a notice comes off its debt" {
  var account = with_rent_due()
  account.record("february", charge(10_000, due: date(2, 1)))
  account.record("check-1", payment(10_000))
  account.record_notice(:curfew, delivered: date(3, 6))
  account.record("dispute-1", dispute("february", 9_001), on: date(3, 20))
  expect account.overdue(date(3, 20)) == 999 and account.steps_on(date(3, 20)) == 0
}

test "debt that came back after a notice's delivery isn't part of what made it count" {
  var account = with_rent_due()
  account.record("check-1", payment(8_000), on: date(3, 2))
  account.record("return-1", bounce("check-1"), on: date(3, 7))
  account.record_notice(:curfew, delivered: date(3, 6), on: date(3, 8))
  account.record("dispute-1", dispute("march", 1_001), on: date(3, 20))
  expect account.steps_on(date(3, 20)) == 0
}

test "a payment before a notice is recorded counts only as far as it lowers the least that was owed" {
  (paid_on, bounced_on, left) = each((date(3, 7), date(3, 8), 0), (date(3, 8), date(3, 7), 1))
  var account = with_rent_due()
  account.record("february", charge(10_000, due: date(2, 1)))
  account.record("check-1", payment(10_000))
  for on in [date(3, 7), date(3, 8)] {
    if on == paid_on { account.record("check-2", payment(5_000), on) }
    if on == bounced_on { account.record("return-1", bounce("check-1"), on) }
  }

  account.record_notice(:curfew, delivered: date(3, 6), on: date(3, 8))
  account.record("check-3", payment(5_000), on: date(3, 9))
  expect account.notices.size == left
}

test "withdrawing a notice ends its step and the later ones" {
  var account = with_all_notices()
  account.record("a", withdrawal(:lockout), on: date(4, 9))
  expect account.steps_on(date(4, 9)) == 1
  expect account.record("b", withdrawal(:lockout), on: date(4, 9)) fails :no_such_notice
}

// April's rent of $100 is due on the 1st.
fn with_two_rents_due() -> Account {
  var account = with_rent_due()
  account.record("april", charge(10_000, due: date(4, 1)))
  account
}

test "debt that comes back is no ground for a notice from before then" {
  (relief, reversal) = each(
    (payment(10_000), bounce("relief")),
    (payment(9_001), bounce("relief")),  // This leaves less than the owner's minimum.
    (dispute("march", 10_000), ruling("march", waived: 0)),
    (dispute("march", 9_001), ruling("march", waived: 1)),
  )

  // April's rent is overdue from 2 April.
  (relieved, reversed) = each(
    (date(3, 21), date(3, 30)),
    (date(3, 21), date(4, 3)),
    (date(4, 2), date(4, 2)),
    (date(4, 2), date(4, 5)),
  )

  var account = with_two_rents_due()
  account.record("relief", relief, on: relieved)
  account.record("reversal", reversal, on: reversed)
  for delivered in date(3, 6).through(days_after(reversed, -1)) {
    expect account.record_notice(:curfew, delivered, on: date(4, 9)) fails :spent_notice
  }

  expect account.record_notice(:curfew, delivered: reversed, on: date(4, 9)) succeeds
}

test "a notice that was paid off on the day it came stays spent" {
  var account = with_two_rents_due()
  account.record_notice(:curfew, delivered: date(4, 1))
  account.record("check-1", payment(10_000), on: date(4, 1))
  account.record("return-1", bounce("check-1"), on: date(4, 2))
  expect account.record_notice(:curfew, delivered: date(4, 1), on: date(4, 9)) fails :spent_notice
}

test "a notice may be recorded late if enough was owed all along" {
  var account = with_rent_due()
  for round in 0..3 {
    account.record("check-{round}", payment(9_000), on: date(3, 5 + 4 * round))
    account.record("return-{round}", bounce("check-{round}"), on: date(3, 7 + 4 * round))
  }

  expect account.record_notice(:curfew, delivered: date(3, 6), on: date(3, 20)) succeeds
}

test "an old account's notices can be brought in only if its charges come before its payments" {
  var in_date_order = with_rent_due()
  in_date_order.record("check-1", payment(10_000), on: date(5, 29))
  in_date_order.record("april", charge(10_000, due: date(4, 1)), on: date(5, 29))
  expect in_date_order.record(
    "a",
    notice(:curfew, delivered: date(4, 9)),
    on: date(5, 29),
  ) fails :spent_notice

  var charges_first = with_two_rents_due()
  charges_first.record("check-1", payment(10_000), on: date(5, 29))
  expect charges_first.record("a", notice(:curfew, delivered: date(4, 9)), on: date(5, 29)) succeeds
}
