// The routes by which the owner describes the facility and sets its rules.
import error
import json { Json }
import server/http { Request, Response, SignedIn, Staff }
import server/verbs { Verbs }
import ./access { Owner }
import ./hours { Hours }
import ./late_fee { LateFee }
import ./paging { Page, PageWanted }
import ./policy { PastPolicy, Policy }
import ./site { Label, Point, PointKind, Route, Unit }
import ./site_clock
import ./state { database }

pub fn add_routes(edit router: http.Router<Text>) {
  router.write("PUT /points/:point", put_point)
  router.read("GET /points", list_points)
  router.write("PUT /units/:unit", put_unit)
  router.read("GET /units", list_units)

  // allow(mass-assignment): the owner sets every field of the policy.
  router.write("PUT /policy", put_policy)
  router.read("GET /policy", show_policy)

  // allow(mass-assignment): the owner sets all of the fee's terms.
  router.write("PUT /late-fee", put_late_fee)
  router.read("GET /late-fee", show_late_fee)

  // allow(mass-assignment): the owner sets all of the hours.
  router.write("PUT /hours", put_hours)
  router.read("GET /hours", show_hours)
}

data NewPoint is Json { kind: PointKind }

fn put_point(owner: Owner, request: Request, point: Label, new: NewPoint) -> Response {
  database.write(request, owner.caller, (state, tx) => {
    access.check_owner(tx)
    state.points.put(point, Point { kind: new.kind })
    http.json_of(200, new)
  })
}

data PointView is Json { point: Text, kind: PointKind }

fn list_points(_: Staff<Text>, request: Request, wanted: PageWanted) -> Page<PointView> {
  database.read(request, state => {
    page = state.points.all()
      .page(wanted.from, wanted.limit, (point, row) => PointView { point, kind: row.kind })
    Page { items: page.items, next: page.next }
  })
}

data NewUnit is Json { route: Route, walk_order: Int = 0 }

fn put_unit(owner: Owner, request: Request, unit: Label, new: NewUnit) -> Response {
  database.write(request, owner.caller, (state, tx) => {
    access.check_owner(tx)

    // A misspelled name would leave the tenant outside a door that no code opens.
    if not new.route.all(point => state.points.has(point)) {
      fail error.conflict(
        "The route has an access point that doesn't exist.",
        code: "unknown_point",
      )
    }

    state.units.put(unit, Unit { route: new.route, walk_order: new.walk_order })
    http.json_of(200, new)
  })
}

data UnitView is Json { unit: Text, route: Route, walk_order: Int }

fn list_units(_: Staff<Text>, request: Request, wanted: PageWanted) -> Page<UnitView> {
  database.read(request, state => {
    page = state.units.all().page(wanted.from, wanted.limit, (unit, row) => {
      UnitView { unit, route: row.route, walk_order: row.walk_order }
    })

    Page { items: page.items, next: page.next }
  })
}

fn put_policy(owner: Owner, request: Request, policy: Policy) -> Response {
  database.write(request, owner.caller, (state, tx) => {
    access.check_owner(tx)

    // Notices may have gone out under the old policy, unless there has never been an entry.
    if policy != state.policy and state.journal.size() > 0 {
      past = PastPolicy { policy: state.policy, last_day: site_clock.at(tx.now).date }
      state.past_policies.insert(state.past_policies.size(), past)
    }

    state.policy = policy
    http.json_of(200, policy)
  })
}

fn show_policy(_: SignedIn<Text>, request: Request) -> Policy {
  database.read(request, state => state.policy)
}

fn put_late_fee(owner: Owner, request: Request, late_fee: LateFee) -> Response {
  database.write(request, owner.caller, (state, tx) => {
    access.check_owner(tx)
    state.late_fee = late_fee
    http.json_of(200, late_fee)
  })
}

fn show_late_fee(_: SignedIn<Text>, request: Request) -> LateFee {
  database.read(request, state => state.late_fee)
}

fn put_hours(owner: Owner, request: Request, hours: Hours) -> Response {
  database.write(request, owner.caller, (state, tx) => {
    access.check_owner(tx)
    state.hours = hours
    http.json_of(200, hours)
  })
}

fn show_hours(_: SignedIn<Text>, request: Request) -> Hours {
  database.read(request, state => state.hours)
}
