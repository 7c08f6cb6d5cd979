// What the tests that run the whole server share. A scene begins on Monday 2027-03-01, at 03:00
// in Chicago.
import json
import time { Date }
import server/scenarios { Reply, TestClient, as_user, move_clock, wait }
import ./entries { Entry }
import ./main
import ./policy { Step }
import ./samples { date, notice }

pub fn with_server(files: [(Str, [u8])] = [], autostart: Bool = true, scene: fn()) {
  settings = [
    "TIME_ZONE=America/Chicago", "OWNER_TOKENS=olga:owner-token-for-tests",
    "KEYPAD_TOKENS=panel:keypad-token-for-tests",
    "STAFF_TOKENS=sam:staff-token-for-tests",
  ]

  scenarios.run(main.main, autostart, settings: settings, files: files, scene)
}

pub fn with_token(name: Str, token: Str) -> TestClient {
  as_user(name).with_header("authorization", "Bearer {token}")
}

pub fn owner() -> TestClient { with_token("olga", "owner-token-for-tests") }
pub fn staff() -> TestClient { with_token("sam", "staff-token-for-tests") }
pub fn keypad() -> TestClient { with_token("panel", "keypad-token-for-tests") }

// Two units upstairs in the main building, and one that is entered from the yard.
pub fn build_site() {
  for (point, kind) in [("front", "gate"), ("main", "door"), ("f2", "floor"), ("f3", "floor")] {
    expect owner().put("/points/{point}", json.object().put("kind", kind).finish()).status() == 200
  }

  add_unit("u2", `{"route":["front","main","f2"],"walk_order":30}`)
  add_unit("u3", `{"route":["front","main","f3"],"walk_order":20}`)
  add_unit("yard", `{"route":["front"],"walk_order":10}`)
}

fn add_unit(unit: Str, body: Str) { expect owner().put("/units/{unit}", body).status() == 200 }

pub fn set_late_fee(cents: Int, days: Int) -> Reply {
  owner().put("/late-fee", json.object().put("cents", cents).put("days_overdue", days).finish())
}

// Returns the code of a 409, and fails the test for any other reply.
pub fn conflict(reply: Reply) -> Text {
  expect reply.status() == 409
  reply.text_at("error")
}

pub data TestTenant { id: Text, path: Text, pin: Text, client: TestClient }

pub fn new_tenant(name: Str) -> TestTenant {
  reply = staff().post("/tenants", json.object().put("name", name).finish())
  TestTenant {
    id: reply.text_at("id"),
    path: "/tenants/{reply.text_at("id")}",
    pin: reply.text_at("pin"),
    client: with_token(name, reply.text_at("token")),
  }
}

pub fn TestTenant.try_to_rent(self, unit: Str) -> Reply {
  staff().post("/rentals", json.object().put("tenant", @id).put("unit", unit).finish())
}

data LoanBody is json.Json { helper: Text, rentals: List<Text>, last_day: Date? }

pub fn TestTenant.lend(self, take rentals: List<Text>, last_day: Date? = none) -> Reply {
  body = LoanBody { helper: "{@client.name}'s helper", rentals, last_day }
  @client.post("{@path}/helpers", json.encode(body))
}

pub data TestRental { id: Text, path: Text }

pub fn TestRental.new(id: Str) -> TestRental { TestRental { id, path: "/rentals/{id}" } }

pub fn TestTenant.rent(self, unit: Str) -> TestRental {
  TestRental(@try_to_rent(unit).text_at("id"))
}

pub fn TestRental.send(self, reference: Str, entry: Entry) -> Reply {
  staff().put("{@path}/entries/{reference.percent_encode()}", json.encode(entry))
}

pub fn TestRental.record(self, reference: Str, entry: Entry) {
  expect @send(reference, entry).status() == 201
}

pub fn TestRental.record_all_notices(self, delivered: Date) {
  for step in Step.all { @record(step.name, notice(step, delivered)) }
}

pub fn TestRental.set_rent(self, cents: Int, from: Date) -> Reply {
  staff().put("{@path}/rent", json.object().put("cents", cents).put("from", "{from}").finish())
}

pub fn TestRental.move_due_day(self, day: Int) -> Reply {
  staff().put("{@path}/due-day", json.object().put("day", day).finish())
}

pub fn TestRental.end(self) -> Reply { staff().post("{@path}/end", "") }

// Returns the balance, and how much of it is overdue.
pub fn TestRental.owed(self) -> (Int, Int) {
  seen = staff().get(@path)
  (seen.int_at("balance_cents"), seen.int_at("overdue_cents"))
}

// Returns how many notices the rental has, how many steps are in force and what is overdue.
pub fn TestRental.standing(self) -> (Int, Int, Int) {
  seen = staff().get(@path)
  (seen.int_at("notices.size"), seen.int_at("steps.size"), seen.int_at("overdue_cents"))
}

// Returns the next rent in a rental's reply, as in "10000 2027-02-15".
pub fn next_rent(reply: Reply) -> Text {
  expect reply.status() == 200
  "{reply.int_at("next_rent.cents")} {reply.text_at("next_rent.due_on")}"
}

// Returns what the journal has by billing, as in "auto/rent/2027-01 10000 2027-01-31".
pub fn TestRental.billed(self) -> List<Text> {
  journal = staff().get("{@path}/entries?limit=200")
  expect journal.json_at("next") == "null"
  List
    .filled_by(journal.int_at("items.size"), i => "items.{i}")
    .filter(at => journal.text_at("{at}.by") == "billing")
    .map(at => {
      (cents, due_on) = (journal.int_at("{at}.entry.cents"), journal.text_at("{at}.entry.due_on"))
      "{journal.text_at("{at}.reference")} {cents} {due_on}"
    })
}

pub fn TestRental.billed_fees(self) -> List<Text> {
  @billed().filter(line => line.starts_with("auto/late/"))
}

// Sets the clock to noon on this day, which is 13:00 in summer. Billing doesn't run for the
// midnights between, and takes up to 2 s to notice the new date.
pub fn jump_clock_to(today: Date) { move_clock(today.start_of_day() + 18h - Clock.now()) }

// Moves the clock on to this day, and lets billing run after each midnight on the way.
pub fn bill_nightly_until(last: Date) {
  while Clock.now() < last.start_of_day() + 6h {
    move_clock(24h)
    wait(2s)
  }
}

// Begins a scene on this day, with a new rental of Ann's.
pub fn with_rental_on(today: Date, scene: fn(TestTenant, TestRental)) {
  with_server(() => {
    jump_clock_to(today)
    build_site()
    ann = new_tenant("ann")
    scene(ann, ann.rent("u2"))
  })
}

// It's 1 January, and the rent is $100 from today. The late fee is $20 after 5 days.
pub fn with_rent_and_fee(scene: fn(TestTenant, TestRental)) {
  with_rental_on(date(1, 1), (ann, rental) => {
    expect set_late_fee(2_000, days: 5).status() == 200
    expect rental.set_rent(10_000, date(1, 1)).int_at("balance_cents") == 10_000
    scene(ann, rental)
  })
}

// The same rent, with no late fee.
pub fn with_rent_and_no_fee(scene: fn(TestTenant, TestRental)) {
  with_rental_on(date(1, 1), (ann, rental) => {
    expect rental.set_rent(10_000, date(1, 1)).int_at("balance_cents") == 10_000
    scene(ann, rental)
  })
}

// Types the code at every keypad, and returns the names of those that open.
pub fn opened_by(pin: Str) -> Text {
  body = json.object().put("pin", pin).finish()
  ["front", "main", "f2", "f3"]
    .filter(point => keypad().post("/points/{point}/check", body).json_at("opens") == "true")
    .join(" ")
}

pub fn report(unit: Str, is_fitted: Bool) -> Reply {
  staff().put("/units/{unit}/overlock", json.object().put("is_fitted", is_fitted).finish())
}

// Returns the walking list, as in "add u2, remove u3".
pub fn walking_list() -> Text {
  reply = staff().get("/walking-list")
  List
    .filled_by(reply.int_at("stops.size"), i => {
      "{reply.text_at("stops.{i}.action")} {reply.text_at("stops.{i}.unit")}"
    })
    .join(", ")
}

// Returns each notice's unit, step and waiting days, as in "u2 curfew 3, u3 lockout 5".
pub fn notices_due() -> Text {
  reply = staff().get("/notices-due")
  lines = List.filled_by(reply.int_at("notices.size"), i => {
    at = "notices.{i}"
    "{reply.text_at("{at}.unit")} {reply.text_at("{at}.step")} {reply.int_at("{at}.waiting_days")}"
  })

  lines.join(", ")
}
