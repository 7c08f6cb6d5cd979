// The routes by which staff keep the padlocks in step.
import error
import json { Json }
import time { Date }
import server/http { Request, Response, Staff }
import server/verbs { Verbs }
import ./access
import ./locks { Action, LockReport }
import ./site { Label }
import ./site_clock
import ./state { database, State }

pub fn add_routes(edit router: http.Router<Text>) {
  router.read("GET /walking-list", show_walking_list)
  router.read("GET /units/:unit/overlock", show_lock)
  router.write("PUT /units/:unit/overlock", report_lock)
}

data Stop { unit: Text, action: Action, is_urgent: Bool }
data WalkingList is Json { stops: List<Stop> }

fn stops(state: State, today: Date) -> List<Stop> {
  // The list has each unit that needs something done, and no other.
  claim every stop in result {
    state.units.has(stop.unit) and state.lock_action(stop.unit, today) == some(stop.action)
  }

  claim every unit: Text {
    if state.units.has(unit) and state.lock_action(unit, today) is not none {
      any stop in result { stop.unit == unit }
    }
  }

  var found = List<Stop>()
  for unit in state.units.all_by(it => it.walk_order).keys() {
    action = state.lock_action(unit, today) else continue
    found.push(Stop {
      unit,
      action,
      is_urgent: locks.keeps_tenant_out(state.rental_of(unit), today),
    })
  }

  found
}

fn show_walking_list(_: Staff<Text>, request: Request) -> WalkingList {
  today = site_clock.today()
  database.read(request, state => WalkingList { stops: stops(state, today) })
}

data ReportView { is_fitted: Bool, seen_at: Moment, by: Text }
data LockView { should_be_fitted: Bool, last_report: ReportView?, action: Action? }
LockView is Json { writes_null = true }

fn view(state: State, unit: Str, today: Date) -> LockView {
  LockView {
    should_be_fitted: locks.should_be_fitted(state.rental_of(unit), today),
    last_report: state.lock_reports.get(unit)
      .map(last => ReportView { is_fitted: last.is_fitted, seen_at: last.seen_at, by: last.by }),
    action: state.lock_action(unit, today),
  }
}

fn show_lock(_: Staff<Text>, request: Request, unit: Label) -> LockView {
  today = site_clock.today()
  database.read(request, state => {
    if not state.units.has(unit) { fail error.not_found() }
    view(state, unit, today)
  })
}

// `seen_at` is for a report that is sent after the walk.
data NewReport is Json { is_fitted: Bool, seen_at: Moment? = none }

// A lock that shouldn't be on is recorded all the same, since that is how it gets taken off.
fn report_lock(staff: Staff<Text>, request: Request, unit: Label, new: NewReport) -> Response {
  database.write(request, staff, (state, tx) => {
    access.check_staff(tx)
    if not state.units.has(unit) { fail error.not_found() }
    if new.seen_at is some(seen_at) {
      if seen_at > tx.now { fail error.bad_request("A report can't be from the future.") }
      if state.lock_reports.get(unit) is some(last) and seen_at < last.seen_at {
        fail error.conflict("That unit has a later report.", code: "stale_report")
      }
    }

    report = LockReport {
      is_fitted: new.is_fitted,
      seen_at: new.seen_at else tx.now,
      by: tx.user_id,
    }

    state.lock_reports.put(unit, report)
    http.json_of(200, view(state, unit, site_clock.at(tx.now).date))
  })
}
