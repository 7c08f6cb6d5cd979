// Runs generated histories of one rental through the server, and compares what it bills with a
// plain model. The model follows README.md and NOTES.md, and calls nothing of the server's.
import random
import time { Date }
import server/scenarios { kill, Reply, start }
import ./samples { bounce, charge, date, days_after, dispute, payment, refusal_of, ruling }
import ./rent { Rate, Rent }
import ./scene {
  bill_nightly_until, conflict, jump_clock_to, set_late_fee, staff, TestRental, with_rental_on,
}

// Only a rent has a `fee`, until it draws it. `paid_in_time` names the payments that were made
// between its posting and its fee day.
data Due {
  reference: Text,
  on: Date,
  cents: Int,
  disputed: Int = 0,
  fee: Int = 0,
  fee_day: Date? = none,
  paid_in_time: List<Text> = [],
}

// `prices` has the amount that is set for each day of the next five years, from the first month
// that isn't posted, and `calendar` each of those months' rents. `replaced` has the earlier
// calendars since the rent began, each with its last day.
data Ledger {
  today: Date,
  fee: Int = 0,
  fee_days: Int = 5,
  prices: List<(Date, Int)> = [],
  due_day: Int = 0,
  calendar: List<(Date, Int)> = [],
  replaced: List<(Date, List<(Date, Int)>)> = [],
  has_begun: Bool = false,
  is_ended: Bool = false,
  dues: List<Due> = [],
  payments: List<(Text, Int)> = [],
  billed: List<Text> = [],
}

fn Ledger.in_days(self, days: Int) -> Date { days_after(@today, days) }

fn Ledger.add(edit self, due: Due) {
  @billed.push("{due.reference} {due.cents} {due.on}")
  @dues.push(due)
}

fn Ledger.post_rents(edit self) {
  while @calendar.first() is some((on, cents)) and on <= @today {
    reference = "auto/rent/{on.year}-{on.month.zero_pad(2)}"
    @add(Due { reference, on, cents, fee: @fee, fee_day: @in_days(@fee_days) })
    _ = @calendar.remove(0)
    @prices.retain(((date, _)) => date > on.year_month().last_day())
    @has_begun = true
  }
}

fn Ledger.bill(edit self) {
  if @is_ended { return }
  @post_rents()
  for at in 0..@dues.size {
    rent = copy @dues[at]
    if rent.fee == 0 or (rent.fee_day is some(fee_day) and @today < fee_day) { continue }
    in_time = @payments.filter(paid => rent.paid_in_time.has(paid.0)).sum(paid => paid.1)
    if rent.cents - rent.disputed - in_time <= rent.fee { continue }

    var money = @payments.sum(paid => paid.1)
    for due in @dues[..at] {
      if due.on < rent.on { money -= min(money, due.cents - due.disputed) }
    }

    if rent.cents - rent.disputed - money > rent.fee {
      @dues[at].fee = 0
      @add(Due { reference: rent.reference.replace("rent", "late"), on: @today, cents: rent.fee })
    }
  }
}

// Returns the refusal's code, if there is one.
fn Ledger.set_rent(edit self, cents: Int, from: Date) -> Text? {
  if @is_ended { return "rental_ended" }
  if from < @today { return "backdated_rent" }
  if not @has_begun {
    @prices = from.through(@in_days(5 * 365)).map(on => (on, cents))
    @due_day = from.day
  } else if @calendar.any(((on, was)) => from <= on < @in_days(30) and was < cents) {
    return "short_notice"
  }

  @prices = @prices.map(((on, was)) => (on, if on >= from { cents } else { was }))
  @replace_calendar()
  none
}

fn Ledger.move_due_day(edit self, day: Int) -> Text? {
  if @is_ended { return "rental_ended" }
  if not @has_begun { return "rent_not_begun" }
  rents = @rents_on(day)
  if rents[0].0 < @today { return "backdated_rent" }

  // No rent is more than the tenant could have expected of that month in the 30 days before it.
  for (last_day, calendar) in @replaced + [(@today, @calendar)] {
    for (on, cents) in rents.filter(((on, _)) => time.days_between(last_day, on) < 30) {
      if calendar.any(((was_on, was)) => was_on.year_month() == on.year_month() and was < cents) {
        return "short_notice"
      }
    }
  }

  @due_day = day
  @replace_calendar()
  none
}

fn Ledger.rents_on(self, day: Int) -> List<(Date, Int)> {
  @prices.filter(((on, _)) => on.day == min(day, on.year_month().last_day().day))
}

fn Ledger.replace_calendar(edit self) {
  if @has_begun { @replaced.push((@today, @calendar)) }
  @calendar = @rents_on(@due_day)
  @post_rents()
}

fn expect_reply(reply: Reply, refusal: Text?) {
  match refusal {
    some(code) => expect conflict(reply) == code
    none => expect reply.status() == 200
  }
}

// Amounts are whole multiples of $20, so that they often meet exactly.
fn draw_cents(edit rng: random.Rng) -> Int { 2_000 * (1 + rng.below(5)) }

fn Ledger.send_entry(edit self, rental: TestRental, reference: Str, edit rng: random.Rng) {
  cents = draw_cents(edit rng)
  match rng.below(8) {
    0 => {
      due_on = @in_days(rng.below(60) - 30)
      rental.record(reference, charge(cents, due_on))
      @dues.push(Due { reference, on: due_on, cents })
    }
    1 => if not @payments.is_empty() {
      rental.record(reference, bounce(@payments.remove(rng.below(@payments.size)).0))
    }
    2 => if edit @dues.last_where(due => due.disputed == 0 and due.cents > 0) is some(due) {
      due.disputed = min(cents, due.cents)
      rental.record(reference, dispute(due.reference, due.disputed))
    }
    3 => if edit @dues.first_where(due => due.disputed > 0) is some(due) {
      waived = due.disputed * rng.below(2)
      rental.record(reference, ruling(due.reference, waived))
      due.cents -= waived
      due.disputed = 0
    }
    else => {
      rental.record(reference, payment(cents))
      @payments.push((reference, cents))
      for edit due in @dues {
        if due.fee_day is some(fee_day) and @today < fee_day { due.paid_in_time.push(reference) }
      }
    }
  }
}

fn Ledger.make_move(edit self, rental: TestRental, reference: Str, edit rng: random.Rng) {
  match rng.below(120) {
    0..=14 => for _ in 0..=rng.below(6) {
      @today = @in_days(1)
      bill_nightly_until(@today)
      @bill()
    }
    15..=29 => {
      kill()
      @today = @in_days(if rng.below(4) == 0 { 0 } else { rng.below(45) })
      jump_clock_to(@today)
      start([])
      @bill()
    }
    30..=44 => {
      (cents, from) =
        (draw_cents(edit rng), @in_days(rng.below(if @has_begun { 45 } else { 6 }) - 1))
      expect_reply(rental.set_rent(cents, from), @set_rent(cents, from))
    }
    45..=52 => {
      @fee = 2_000 * rng.below(3)
      @fee_days = 1 + rng.below(8)
      expect set_late_fee(@fee, @fee_days).status() == 200
    }
    53 => {
      expect rental.end().status() == 200
      @is_ended = true
      @calendar.clear()
    }
    54..=73 => {
      day = 1 + rng.below(31)
      expect_reply(rental.move_due_day(day), @move_due_day(day))
    }
    else => @send_entry(rental, reference, edit rng)
  }
}

fn Ledger.compare(self, rental: TestRental) {
  expect rental.billed() == @billed
  seen = staff().get(rental.path)
  expect seen.int_at("balance_cents") == @dues.sum(due => due.cents) - @payments.sum(paid => paid.1)
  match @calendar.first() {
    some((on, cents)) =>
      expect seen.text_at("next_rent.due_on") == "{on}" and seen.int_at("next_rent.cents") == cents
    none => expect seen.json_at("next_rent") == "null"
  }
}

// It begins near the end of a month, so that some rents are due on a day that February lacks.
test "billing agrees with a plain model" (seed: u64) with scenarios {
  set_time_limit(120s)
  with_rental_on(date(12, 27), (_, rental) => {
    var rng = random.new(seed), ledger = Ledger { today: date(12, 27), fee: 2_000 }
    expect set_late_fee(ledger.fee, ledger.fee_days).status() == 200
    for number in 0..60 {
      ledger.make_move(rental, "entry-{number}", edit rng)
      ledger.compare(rental)
    }
  })
}

// A raise and a move seldom meet above, so this makes many of just those, without the server.
test "new terms and moves agree with the plain model" (seed: u64) {
  var rng = random.new(seed), ledger = Ledger { today: date(12, 1 + rng.below(31)) }
  var rent = Rent(Rate { cents: 6_000, from: ledger.today })
  expect ledger.set_rent(6_000, ledger.today) is none
  rent.mark_posted()
  for _ in 0..100 {
    match rng.below(4) {
      0 => {
        ledger.today = ledger.in_days(rng.below(10))
        ledger.post_rents()
      }
      1 => {
        rate = Rate { cents: draw_cents(edit rng), from: ledger.in_days(rng.below(45)) }
        expect refusal_of(() => rent.set(rate, ledger.today))
          == ledger.set_rent(rate.cents, rate.from)
      }
      else => {
        day = 1 + rng.below(31)
        expect refusal_of(() => rent.move_due_day(day, ledger.today)) == ledger.move_due_day(day)
      }
    }

    while rent.next() is some(next) and next.due_on <= ledger.today { rent.mark_posted() }
    expect rent.next().map(next => (next.due_on, Int(next.cents))) == ledger.calendar.first()
  }
}
