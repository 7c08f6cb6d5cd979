// Runs generated histories through the server, and compares what the keypads, the walking list and
// the rentals say with a plain model. The model follows README.md, and calls nothing of the
// server's.
import json
import random
import server/scenarios { kill, move_clock, start }
import ./entries { Entry }
import ./model_book { Book, date_of, DaysAgo, draw_event, Event, FormerTerms, Terms }
import ./scene {
  build_site, new_tenant, opened_by, owner, report, TestRental, TestTenant, walking_list,
  with_server,
}

type Person = ann | bo

// These are in walking order.
table Unit | route: Literal {
  yard     | "front"
  u3       | "front main f3"
  u2       | "front main f2"
}

data Lease {
  rental: TestRental,
  person: Person,
  unit: Unit,
  book: Book,
  accepted: List<(Text, Entry)> = [],
  is_ended: Bool = false,
}

// `leases` are positions in the facility's list.
data Helper {
  id: Text,
  pin: Text,
  person: Person,
  leases: List<Int>,
  last_day: Int?,
  is_taken_back: Bool = false,
}

// Half days are counted from 03:00 on day 1.
data Facility {
  tenants: List<TestTenant>,
  leases: List<Lease> = [],
  helpers: List<Helper> = [],
  old_pins: List<Text> = [],
  locked: [Bool; 3] = [false; 3],
  terms: Terms = :usual,
  former: List<FormerTerms> = [],
  half_days: Int = 0,
  entries: Int = 0,
}

fn Facility.today(self) -> Int { 1 + @half_days / 2 }

fn Facility.last_lease(self, unit: Unit) -> Int {
  @leases.find_last_where(lease => lease.unit == unit) else panic("each unit begins with a lease")
}

type DaysLent = Int where 0 <= it <= 2

type Move =
  | event(Unit, Event)
  | send_again(Unit)
  | pass_half_a_day
  | pass_a_day
  | report_lock(Unit, Bool)
  | set_policy(Terms)
  | move_in(Person, Unit)
  | move_out(Unit)
  | lend(Unit, Unit, DaysLent?)
  | take_back(Person)
  | replace_code(Person)
  | crash

fn Facility.make(edit self, move: Move) {
  match move {
    :event(unit, event) => @send(@last_lease(unit), event)
    :send_again(unit) => @leases[@last_lease(unit)].send_again()
    :pass_half_a_day | :pass_a_day => {
      halves = if move is :pass_a_day { 2 } else { 1 }
      move_clock(12h * halves)
      @half_days += halves
    }
    :report_lock(unit, is_fitted) => {
      expect report(unit.name, is_fitted).status() == 200
      @locked[Int(unit)] = is_fitted
    }
    :set_policy(terms) => {
      expect owner().put("/policy", json.encode(terms.policy())).status() == 200
      @former.push(FormerTerms { terms: @terms, until: @today() })
      @terms = terms
    }
    :move_in(person, unit) => @move_in(person, unit)
    :move_out(unit) => {
      at = @last_lease(unit)
      expect @leases[at].rental.end().status() == 200
      @leases[at].is_ended = true
    }
    :lend(first, second, days) => @lend([@last_lease(first), @last_lease(second)], days)
    :take_back(person) => @take_back(person)
    :replace_code(person) => {
      edit tenant = @tenants[Int(person)]
      @old_pins.push(tenant.pin)
      tenant.pin = tenant.client.post("{tenant.path}/code", "").text_at("pin")
    }
    :crash => {
      kill()
      start([])
    }
  }
}

fn Facility.send(edit self, at: Int, event: Event) {
  @entries += 1
  reference = "entry-{@entries}"
  var book = @leases[at].book
  (entry, is_proper) = book.play(event, reference, @terms, @today(), @former) else return
  is_accepted = is_proper and not (@leases[at].is_ended and event is :deliver(_))
  expect @leases[at].rental.send(reference, entry).status() == if is_accepted { 201 } else { 409 }
  if not is_accepted { return }
  @leases[at].book = book
  @leases[at].accepted.push((reference, entry))
}

// No repeat changes anything, so a payment's may get 200 only while the tenant has that money.
fn Lease.send_again(self) {
  for (reference, entry) in @accepted {
    is_lost = entry is :payment(_) and not @book.is_credited(reference)
    expect @rental.send(reference, entry).status() == if is_lost { 409 } else { 200 }
  }
}

fn Facility.move_in(edit self, person: Person, unit: Unit) {
  is_free = not @locked[Int(unit)] and @leases.all(lease => lease.unit != unit or lease.is_ended)
  reply = @tenants[Int(person)].try_to_rent(unit.name)
  expect reply.status() == if is_free { 201 } else { 409 }
  if not is_free { return }
  rental = TestRental(reply.text_at("id"))
  @leases.push(Lease { rental, person, unit, book: Book() })
}

// The tenant of the first lease tries to lend them all.
fn Facility.lend(edit self, take leases: List<Int>, days: DaysLent?) {
  (person, last_day) = (@leases[leases[0]].person, days.map(count => @today() + count))
  reply = @tenants[Int(person)].lend(
    leases.map(at => @leases[at].rental.id),
    last_day.map(last => date_of(last)),
  )
  for at in leases {
    if @leases[at].person != person or @leases[at].is_ended {
      expect reply.status() == if @leases[at].person != person { 404 } else { 409 }
      return
    }
  }

  @helpers.push(Helper {
    id: reply.text_at("id"),
    pin: reply.text_at("pin"),
    person,
    leases,
    last_day,
  })
}

// They try to take back the oldest code that is still lent, which may be the other tenant's.
fn Facility.take_back(edit self, person: Person) {
  tenant = @tenants[Int(person)]
  edit helper = @helpers.first_where(helper => not helper.is_taken_back) else return
  helper.is_taken_back = helper.person == person
  expect tenant.client.delete("{tenant.path}/helpers/{helper.id}").status()
    == if helper.is_taken_back { 204 } else { 404 }
}

fn Facility.expected_points(self, person: Person, leases: [Lease]) -> Text {
  is_night = @half_days % 2 == 0
  has_curfew = @leases.any(
    lease => lease.person == person and not lease.is_ended and lease.book.steps(@today()) >= 1
  )
  if is_night and has_curfew { return "" }
  open = leases.filter(lease => not lease.is_ended and lease.book.steps(@today()) < 2)
  ["front", "main", "f2", "f3"]
    .filter(point => open.any(lease => "{lease.unit.route}".contains(point)))
    .join(" ")
}

fn Facility.expected_walk(self) -> Text {
  var stops = List<Text>()
  for unit in Unit.all {
    lease = @leases[@last_lease(unit)]
    is_earned = not lease.is_ended and lease.book.steps(@today()) == 3
    if is_earned and not @locked[Int(unit)] { stops.push("add {unit}") }
    if @locked[Int(unit)] and not is_earned { stops.push("remove {unit}") }
  }

  stops.join(", ")
}

fn Facility.compare(self) {
  for person in Person.all {
    own = @leases.filter(lease => lease.person == person)
    expect opened_by(@tenants[Int(person)].pin) == @expected_points(person, own)
  }

  for helper in @helpers {
    is_over = helper.is_taken_back or (helper.last_day is some(last) and last < @today())
    lent = helper.leases.map(at => @leases[at])
    expect opened_by(helper.pin) == if is_over { "" } else { @expected_points(helper.person, lent) }
  }

  for pin in @old_pins { expect opened_by(pin) == "" }
  expect walking_list() == @expected_walk()
  for lease in @leases {
    seen = @tenants[Int(lease.person)].client.get(lease.rental.path)
    expect seen.int_at("overdue_cents") == lease.book.overdue(@today())
    expect seen.int_at("notices.size") == lease.book.notice_count()
    expect seen.int_at("steps.size") == if lease.is_ended { 0 } else { lease.book.steps(@today()) }
    expect @tenants[1 - Int(lease.person)].client.get(lease.rental.path).status() == 404
  }
}

fn open_all_night() {
  days = `"days":["mon","tue","wed","thu","fri","sat","sun"]`
  hours = `{"opening":[{`
    + days
    + `,"from":"06:00","until":"22:00"}],`
    + `"extended":[{`
    + days
    + `,"from":"22:00","until":"06:00"}]}`
  expect owner().put("/hours", hours).status() == 200
}

// Chance seldom gets as far as an overlock, so each unit begins with some of its notices delivered.
type HeadStart = Int where 0 <= it <= 3

// Ann begins with both units upstairs and has lent a code for u2, and Bo begins with the yard.
fn play(head_starts: [HeadStart], moves: [Move]) {
  with_server(() => {
    build_site()
    open_all_night()
    var facility = Facility { tenants: Person.all.map(person => new_tenant(person.name)) }
    facility.make(:set_policy(:usual))
    for unit in Unit.all {
      facility.make(:move_in(if unit is :yard { :bo } else { :ann }, unit))
      facility.make(:event(unit, :bill(6)))
      for _ in 0..head_starts[Int(unit)] { facility.make(:event(unit, :deliver(2))) }
    }

    facility.make(:lend(:u2, :u2, none))
    for move in moves {
      facility.make(move)
      facility.compare()
    }
  })
}

type Moves = List<Move> where it.size <= 20

test "the server agrees with a plain model" (head_starts: [HeadStart; 3], moves: Moves)
    with scenarios {
  set_time_limit(120s)
  play(head_starts, moves)
}

// This draws more entries than a generated list has, and mostly for one unit.
fn draw_move(edit rng: random.Rng) -> Move {
  (unit, person) = (Unit.all[rng.below(3)], Person.all[rng.below(2)])
  match rng.below(32) {
    0..=3 => :pass_half_a_day
    4..=6 => :pass_a_day
    7..=8 => :report_lock(unit, rng.below(2) == 0)
    9 => :set_policy(Terms.all[rng.below(3)])
    10..=11 => :move_in(person, unit)
    12 => :move_out(unit)
    13 => :lend(unit, unit, DaysLent.of(rng.below(4)))
    14 => if rng.below(2) == 0 { :take_back(person) } else { :replace_code(person) }
    15 => :crash
    16..=18 => :event(unit, draw_event(edit rng))
    19..=20 => :send_again(:u2)
    else => :event(:u2, draw_event(edit rng))
  }
}

test "the server agrees with a plain model over a long history" (
  head_starts: [HeadStart; 3],
  seed: u64,
) with scenarios {
  set_time_limit(120s)
  var rng = random.new(seed)
  play(head_starts, List.filled_by(60, _ => draw_move(edit rng)))
}

// Chance seldom puts a change of policy between a notice's delivery and its recording.
test "the server agrees with a plain model when the policy changes around a notice" (
  changes: [(Terms, Bool); 3],
  days_ago: [DaysAgo; 3],
) with scenarios {
  set_time_limit(120s)
  var moves: List<Move> = [:pass_a_day, :pass_a_day]
  for (terms, is_last_of_its_day) in changes {
    moves.push(:set_policy(terms))
    if is_last_of_its_day { moves.push(:pass_a_day) }
  }

  for ago in days_ago { moves.push(:event(:u2, :deliver(ago))) }
  play([0, 0, 0], moves + List.filled(5, Move.pass_a_day))
}
