// Runs generated histories through the server, and compares what the keypads and the walking list
// say with a plain model. The model follows README.md, and calls nothing of the server's.
import json
import server/scenarios { kill, move_clock, start }
import ./model_book { Book, Event, Terms }
import ./scene {
  build_site, new_tenant, opened_by, owner, report, staff, TestRental, walking_list, with_server,
}

fn play(edit book: Book, rental: TestRental, event: Event, reference: Str, today: Int) {
  (entry, is_accepted) = book.play(event, reference, :usual, today) else return
  expect rental.send(reference, entry).status() == if is_accepted { 201 } else { 409 }
}

// The tenant rents both, and has lent a code for u2.
type Unit = u2 | u3

fn expected_points(books: [Book], units: [Unit], today: Int, is_night: Bool) -> Text {
  if is_night and books.any(book => book.steps(today) >= 1) { return "" }
  floors =
    units.filter(unit => books[Int(unit)].steps(today) < 2).map(unit => unit.name.replace("u", "f"))
  if floors.is_empty() { "" } else { "front main {floors.join(" ")}" }
}

fn expected_walk(books: [Book], locked: [Bool], today: Int) -> Text {
  var stops = List<Text>()
  for unit in [Unit.u3, :u2] {
    book = books[Int(unit)]
    if book.steps(today) == 3 and not locked[Int(unit)] { stops.push("add {unit}") }
    if book.steps(today) < 3 and locked[Int(unit)] { stops.push("remove {unit}") }
  }

  stops.join(", ")
}

fn set_up_rules() {
  expect owner().put("/policy", json.encode(Terms.usual.policy())).status() == 200
  days = `"days":["mon","tue","wed","thu","fri","sat","sun"]`
  hours = `{"opening":[{`
    + days
    + `,"from":"06:00","until":"22:00"}],`
    + `"extended":[{`
    + days
    + `,"from":"22:00","until":"06:00"}]}`
  expect owner().put("/hours", hours).status() == 200
}

type Move = event(Unit, Event) | pass_half_a_day | pass_a_day | report_lock(Unit, Bool) | crash
type Moves = List<Move> where it.size <= 20

// Chance seldom gets as far as an overlock, so each unit begins with some of its notices delivered.
type HeadStart = Int where 0 <= it <= 3

test "the server agrees with a plain model" (u2: HeadStart, u3: HeadStart, moves: Moves)
    with scenarios {
  set_time_limit(120s)
  with_server(() => {
    build_site()
    set_up_rules()
    ann = new_tenant("ann")
    rentals = [ann.rent("u2"), ann.rent("u3")]
    helper_pin = ann.lend([rentals[0].id]).text_at("pin")

    // Half days are counted from 03:00 on day 1.
    var books = [Book(), Book()], locked = [false, false], half_days = 0
    for at, notices in [u2, u3] {
      play(edit books[at], rentals[at], :bill(6), "rent", today: 1)
      for i in 0..notices {
        play(edit books[at], rentals[at], :deliver(2), "notice-{i}", today: 1)
      }
    }

    for number, move in moves {
      match move {
        :event(unit, event) => play(
          edit books[Int(unit)],
          rentals[Int(unit)],
          event,
          "entry-{number}",
          1 + half_days / 2,
        )
        :pass_half_a_day | :pass_a_day => {
          halves = if move is :pass_a_day { 2 } else { 1 }
          move_clock(12h * halves)
          half_days += halves
        }
        :report_lock(unit, is_fitted) => {
          expect report(unit.name, is_fitted).status() == 200
          locked[Int(unit)] = is_fitted
        }
        :crash => {
          kill()
          start([])
        }
      }

      (today, is_night) = (1 + half_days / 2, half_days % 2 == 0)
      expect opened_by(ann.pin) == expected_points(books, Unit.all, today, is_night)
      expect opened_by(helper_pin) == expected_points(books, [:u2], today, is_night)
      expect walking_list() == expected_walk(books, locked, today)
      for at, rental in rentals {
        expect staff().get(rental.path).int_at("overdue_cents") == books[at].overdue(today)
      }
    }
  })
}
