// Runs generated histories through the server, and compares what the keypads and the walking list
// say with a plain model. The model follows README.md, and calls nothing of the server's.
import json
import server/scenarios { kill, move_clock, start }
import ./entries { Entry }
import ./policy { Policy, Step, StepRule }
import ./samples { bounce, charge, dispute, notice, payment, ruling, withdrawal }
import ./scene {
  build_site, new_tenant, opened_by, owner, report, staff, TestRental, walking_list, with_server,
}

// Every charge is $100 and every payment $50 or all that is overdue, so amounts often meet exactly.
const rent = 10_000
const min_overdue = 6_000
const days_overdue = [1, 2, 4]
const waiting_days = [1, 3, 0]

data Due { reference: Text, day: Int, is_disputed: Bool = false }
data Paid { reference: Text, cents: Int }

// The books as they stood just before an entry that was made on `day`.
data Past { day: Int, dues: List<Due>, payments: List<Paid> }

// A notice is the day on which it was delivered.
data Book {
  dues: List<Due> = [],
  payments: List<Paid> = [],
  notices: List<Int> = [],
  spent_before: Int = -1_000,
  is_locked: Bool = false,
  past: List<Past> = [],
}

// Hands the money out to the charges one by one, from the oldest.
fn Book.unpaid(self, due_before: Int) -> Int {
  var money = @payments.sum(paid => paid.cents), unpaid = 0
  for due in @dues.sorted_by(due => due.day) {
    if due.is_disputed { continue }
    covered = min(money, rent)
    money -= covered
    if due.day < due_before { unpaid += rent - covered }
  }

  unpaid
}

// How many steps are in force.
fn Book.steps(self, today: Int) -> Int {
  for step, delivered in @notices {
    if today <= delivered + waiting_days[step] { return step }
  }

  @notices.size
}

type DaysAgo = Int where 0 <= it <= 6

type Event =
  | bill(DaysAgo)
  | pay_part
  | pay_in_full
  | bounce_last
  | dispute_oldest
  | rule(Bool)  // whether the disputed charge is waived
  | deliver(DaysAgo)
  | withdraw_last

// Returns the entry that the event amounts to, if any, and whether it should be accepted.
fn Book.apply(edit self, event: Event, reference: Str, today: Int) -> (Entry, Bool)? {
  match event {
    :bill(ago) => {
      due = Due { reference, day: today - ago }
      @dues.push(due)
      for edit past in @past { past.dues.push(due) }
      (charge(rent, due: today - ago), true)
    }
    :pay_part | :pay_in_full => {
      cents = if event is :pay_part { rent / 2 } else { @unpaid(today) }
      if cents == 0 { return none }
      @payments.push(Paid { reference, cents })
      (payment(cents), true)
    }
    :bounce_last => (bounce((try @payments.pop()).reference), true)
    :dispute_oldest => {
      at = try @dues.find_where(due => not due.is_disputed)
      @dues[at].is_disputed = true
      if @notices.find_where(day => @dues[at].day < day and @unpaid(day) == 0) is some(first) {
        @notices.truncate(first)
        @spent_before = today
      }

      (dispute(@dues[at].reference, rent), true)
    }
    :rule(is_waived) => {
      at = try @dues.find_where(due => due.is_disputed)
      entry = ruling(@dues[at].reference, waived: if is_waived { rent } else { 0 })
      if is_waived { _ = @dues.remove(at) } else { @dues[at].is_disputed = false }
      (entry, true)
    }
    :deliver(ago) => {
      (step, day) = (try Step.all.get(@notices.size), today - ago)
      counts = day >= @spent_before
        and @unpaid(day - days_overdue[Int(step)] + 1) >= min_overdue
        and @past.all(past => {
          then = Book { dues: past.dues, payments: past.payments }
          past.day <= day or then.unpaid(day - days_overdue[Int(step)] + 1) >= min_overdue
        })

      if counts { @notices.push(day) }
      (notice(step, delivered: day), counts)
    }
    :withdraw_last => {
      _ = try @notices.pop()
      (withdrawal(Step.all[@notices.size]), true)
    }
  }
}

fn Book.play(edit self, rental: TestRental, event: Event, reference: Str, today: Int) {
  was_paid_up = @unpaid(today) == 0
  @past.push(Past { day: today, dues: @dues, payments: @payments })
  (entry, is_accepted) = @apply(event, reference, today) else return
  expect rental.send(reference, entry).status() == if is_accepted { 201 } else { 409 }
  if is_accepted and event is not :bill(_) and (was_paid_up or @unpaid(today) == 0) {
    @notices.clear()
    @spent_before = today
  }
}

// The tenant rents both, and has lent a code for u2.
type Unit = u2 | u3

fn expected_points(books: [Book], units: [Unit], today: Int, is_night: Bool) -> Text {
  if is_night and books.any(book => book.steps(today) >= 1) { return "" }
  floors =
    units.filter(unit => books[Int(unit)].steps(today) < 2).map(unit => unit.name.replace("u", "f"))
  if floors.is_empty() { "" } else { "front main {floors.join(" ")}" }
}

fn expected_walk(books: [Book], today: Int) -> Text {
  var stops = List<Text>()
  for unit in [Unit.u3, :u2] {
    book = books[Int(unit)]
    if book.steps(today) == 3 and not book.is_locked { stops.push("add {unit}") }
    if book.steps(today) < 3 and book.is_locked { stops.push("remove {unit}") }
  }

  stops.join(", ")
}

fn set_up_rules() {
  rules = List.filled_by(3, i => StepRule {
    days_overdue: days_overdue[i],
    waiting_days: waiting_days[i],
  })

  policy = Policy {
    min_overdue_cents: min_overdue,
    curfew: rules[0],
    lockout: rules[1],
    overlock: rules[2],
  }

  expect owner().put("/policy", json.encode(policy)).status() == 200
  days = `"days":["mon","tue","wed","thu","fri","sat","sun"]`
  hours = `{"opening":[{`
    + days
    + `,"from":"06:00","until":"22:00"}],`
    + `"extended":[{`
    + days
    + `,"from":"22:00","until":"06:00"}]}`
  expect owner().put("/hours", hours).status() == 200
}

type Move = event(Unit, Event) | pass_half_a_day | pass_a_day | report_lock(Unit, Bool) | crash
type Moves = List<Move> where it.size <= 20

// Chance seldom gets as far as an overlock, so each unit begins with some of its notices delivered.
type HeadStart = Int where 0 <= it <= 3

test "the server agrees with a plain model" (u2: HeadStart, u3: HeadStart, moves: Moves)
    with scenarios {
  set_time_limit(120s)
  with_server(() => {
    build_site()
    set_up_rules()
    ann = new_tenant("ann")
    rentals = [ann.rent("u2"), ann.rent("u3")]
    helper_pin = ann.lend([rentals[0].id]).text_at("pin")

    // Half days are counted from 03:00 on day 1.
    var books = [Book {}, Book {}], half_days = 0
    for at, notices in [u2, u3] {
      books[at].play(rentals[at], :bill(6), "rent", today: 1)
      for i in 0..notices {
        books[at].play(rentals[at], :deliver(2), "notice-{i}", today: 1)
      }
    }

    for number, move in moves {
      match move {
        :event(unit, event) =>
          books[Int(unit)].play(rentals[Int(unit)], event, "entry-{number}", 1 + half_days / 2)
        :pass_half_a_day | :pass_a_day => {
          halves = if move is :pass_a_day { 2 } else { 1 }
          move_clock(12h * halves)
          half_days += halves
        }
        :report_lock(unit, is_fitted) => {
          expect report(unit.name, is_fitted).status() == 200
          books[Int(unit)].is_locked = is_fitted
        }
        :crash => {
          kill()
          start([])
        }
      }

      (today, is_night) = (1 + half_days / 2, half_days % 2 == 0)
      expect opened_by(ann.pin) == expected_points(books, Unit.all, today, is_night)
      expect opened_by(helper_pin) == expected_points(books, [:u2], today, is_night)
      expect walking_list() == expected_walk(books, today)
      for at, rental in rentals {
        expect staff().get(rental.path).int_at("overdue_cents") == books[at].unpaid(today)
      }
    }
  })
}
