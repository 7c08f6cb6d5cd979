// The routes for gate codes, and the one that keypads ask.
import error
import json { Json }
import time { Date }
import zone { LocalTime }
import server/http { Request, Response, SignedIn }
import server/saved_state { Tx }
import server/store
import server/verbs { Verbs }
import ./access { Keypad, TenantOrStaff }
import ./codes { Code, Loan }
import ./hours { Period }
import ./reach { Holding }
import ./site { Label, Point, PointKind }
import ./site_clock
import ./state { database, State }
import ./stray_input

// Codes are never deleted, so this limits what a tenant can store. Staff aren't held to it.
const max_codes_per_tenant = 1_000

pub fn add_routes(edit router: http.Router<Text>) {
  router.read("GET /tenants/:tenant/codes", list_codes)
  router.write("POST /tenants/:tenant/code", replace_own_code)
  router.with(http.Options { sensitive: true }, group => {
    group.read("POST /points/:point/check", check_pin)
  })
}

type Points = store.Table<Text, Point>

pub data Opened { gates: List<Text>, doors: List<Text>, floors: List<Text> }

fn group_by_kind(points: Points, opened: Set<Text>) -> Opened {
  names = opened.keys().sorted()
  Opened {
    gates: of_kind(points, names, :gate),
    doors: of_kind(points, names, :door),
    floors: of_kind(points, names, :floor),
  }
}

fn of_kind(points: Points, names: [Text], kind: PointKind) -> List<Text> {
  names.filter(name => points.get(name)?.kind == kind)
}

pub data CodeView { id: Text, loan: Loan?, opens_now: Opened, opens_in_opening_hours: Opened }
pub data CodeList { codes: List<CodeView> }
pub CodeList is Json

fn list_codes(admitted: TenantOrStaff, request: Request) -> CodeList {
  now = site_clock.now()
  database.read(request, state => codes_reply(state, admitted.caller, admitted.tenant, now))
}

// The tenant's own code comes first.
pub fn codes_reply(state: State, caller: SignedIn<Text>, tenant: Str, now: LocalTime) -> CodeList {
  access.check_acts_for(caller.id, caller.role, tenant)
  own = error.found(state.codes.find(it => it.own, tenant))
  period = state.hours.period_at(now)
  view([own] + state.lent_by(tenant), state.holdings(tenant), state.points, period, now.date)
}

fn view(
  held: [((Text, Text), Code)],
  holdings: [Holding],
  points: Points,
  period: Period,
  today: Date,
) -> CodeList {
  views = held.map((((_, id), code)) => CodeView {
    id,
    loan: code.loan,
    opens_now: group_by_kind(points, reach.open_points(holdings, code.loan, period, today)),
    opens_in_opening_hours: group_by_kind(
      points,
      reach.open_points(holdings, code.loan, :opening, today),
    ),
  })

  CodeList { codes: views }
}

pub data IssuedCode { id: Text, pin: Text }
pub IssuedCode is Json

// This is the only time that a code's digits are shown.
pub fn issue(edit state: State, edit tx: Tx, tenant: Text, take loan: Loan?) -> IssuedCode {
  // The digits that are shown are those of a new code of this tenant's, with just this loan.
  claim if succeeds {
    key = (tenant, result.id)
    (old state).codes.row(key) is none
      and state.codes.row(key)
        == some(Code { pin_hash: codes.hash_pin(result.pin), loan: old loan, is_revoked: false })
      and state.codes.differs_only_at((old state).codes, key)
  }

  claim every key: (Text, Text) {
    if succeeds and (old state).codes.row(key) is some(other) {
      other.pin_hash != codes.hash_pin(result.pin)
    }
  }

  if not access.is_staff(tx) and state.codes.count_under(tenant) >= max_codes_per_tenant {
    fail error.conflict("You have made too many codes. Ask staff for one.", code: "too_many_codes")
  }

  pin = unused_pin(state)
  id = tx.new_id()
  state.codes.insert((tenant, id), Code { pin_hash: codes.hash_pin(pin), loan })
  tx.mark_response_secret()
  IssuedCode { id, pin }
}

fn unused_pin(state: State) -> Text {
  claim every key: (Text, Text) {
    if state.codes.row(key) is some(code) { code.pin_hash != codes.hash_pin(result) }
  }

  loop {
    pin = codes.random_pin()
    if state.codes.find(it => it.pin_hash, codes.hash_pin(pin)) is none { return pin }
  }
}

fn replace_own_code(admitted: TenantOrStaff, request: Request, body: http.Body) -> Response {
  stray_input.refuse(request, body)
  database.write(request, admitted.caller, (state, tx) => {
    // The tenant's own code is revoked, and no other.
    claim every key: (Text, Text) {
      if succeeds and (old state).codes.row(key) is some(was) {
        state.codes.row(key) is some(now)
          and now.is_revoked == (was.is_revoked or (key.0 == admitted.tenant and was.loan is none))
      }
    }

    admitted.confirm(tx)
    (key, code) = error.found(state.codes.find(it => it.own, admitted.tenant))
    state.codes.put(key, Code { ..code, is_revoked: true })
    http.json_of(201, issue(edit state, edit tx, admitted.tenant, loan: none))
  })
}

data Typed is Json { pin: Text }
data Verdict is Json { opens: Bool }

// A keypad isn't told why it stays shut, so it can't tell a bystander that someone is behind.
fn check_pin(_: Keypad, request: Request, point: Label, typed: Typed) -> Verdict {
  now = site_clock.now()
  database.read(request, state => {
    claim succeeds == state.points.has(point)
    claim if succeeds {
      result.opens == state.should_open(codes.hash_pin(typed.pin), point, now)
    }

    if not state.points.has(point) { fail error.not_found("There is no such access point.") }
    Verdict { opens: state.pin_opens(typed.pin, point, now) }
  })
}
