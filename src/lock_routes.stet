// The routes by which staff keep the padlocks in step.
import error
import json { Json }
import time { Date }
import server/http { Request, Response, Staff }
import server/verbs { Verbs }
import ./access
import ./locks { Action, LockReport }
import ./site { Label }
import ./site_clock
import ./state { database, State }

pub fn add_routes(edit router: http.Router<Text>) {
  router.read("GET /walking-list", show_walking_list)
  router.read("GET /units/:unit/overlock", show_lock)
  router.write("PUT /units/:unit/overlock", report_lock)
}

data Stop { unit: Text, action: Action, is_urgent: Bool }
data WalkingList is Json { stops: List<Stop> }

// The list has each unit that needs something done, and no other.
spec fn is_walking_list(list: [Stop], state: State, today: Date) -> Bool {
  (every stop in list {
    state.units.row(stop.unit) is not none
      and state.needed_action(stop.unit, today) == some(stop.action)
  })
    and every unit: Text {
      if state.units.row(unit) is not none and state.needed_action(unit, today) is not none {
        any stop in list { stop.unit == unit }
      }
    }
}

spec fn is_in_order(state: State, first: Str, second: Str) -> Bool {
  state.units.row(first) is some(earlier)
    and state.units.row(second) is some(later)
    and earlier.walk_order <= later.walk_order
}

fn whole_walk(state: State) -> List<Text> {
  claim every unit: Text { result.has(unit) == (state.units.row(unit) is not none) }
  claim every j in 0..result.size {
    every i in 0..j { is_in_order(state, result[i], result[j]) }
  }

  state.units.all_by(it => it.walk_order).keys()
}

fn stops(state: State, today: Date) -> List<Stop> {
  claim is_walking_list(result, state, today)
  claim every j in 0..result.size {
    every i in 0..j { is_in_order(state, result[i].unit, result[j].unit) }
  }

  claim every stop in result {
    stop.is_urgent
      == (state.is_rented(stop.unit) and not state.is_unit_under(stop.unit, :lockout, today))
  }

  var found = List<Stop>()
  walk = whole_walk(state)
  for at, unit in walk {
    invariant every stop in found {
      every later in at..walk.size { is_in_order(state, stop.unit, walk[later]) }
    }

    action = state.lock_action(unit, today) else continue
    found.push(Stop {
      unit,
      action,
      is_urgent: locks.keeps_tenant_out(state.rental_of(unit), today),
    })
  }

  found
}

fn show_walking_list(_: Staff<Text>, request: Request) -> WalkingList {
  today = site_clock.today()
  database.read(request, state => {
    claim is_walking_list(result.stops, state, today)

    WalkingList { stops: stops(state, today) }
  })
}

data ReportView { is_fitted: Bool, seen_at: Moment, by: Text }
data LockView { should_be_fitted: Bool, last_report: ReportView?, action: Action? }
LockView is Json { writes_null = true }

fn view(state: State, unit: Str, today: Date) -> LockView {
  claim result.action == state.needed_action(unit, today)
  claim result.should_be_fitted == state.is_unit_under(unit, :overlock, today)

  LockView {
    should_be_fitted: locks.should_be_fitted(state.rental_of(unit), today),
    last_report: state.lock_reports.get(unit)
      .map(last => ReportView { is_fitted: last.is_fitted, seen_at: last.seen_at, by: last.by }),
    action: state.lock_action(unit, today),
  }
}

fn show_lock(_: Staff<Text>, request: Request, unit: Label) -> LockView {
  today = site_clock.today()
  database.read(request, state => {
    if not state.units.has(unit) { fail error.not_found() }
    view(state, unit, today)
  })
}

// `seen_at` is for a report that is sent after the walk.
data NewReport is Json { is_fitted: Bool, seen_at: Moment? = none }

spec fn is_timely(given: Moment?, last_report: LockReport?, now: Moment) -> Bool {
  seen_at = given else return true
  seen_at <= now and if last_report is some(last) { last.seen_at <= seen_at }
}

// A lock that shouldn't be on is recorded all the same, since that is how it gets taken off.
fn report_lock(staff: Staff<Text>, request: Request, unit: Label, new: NewReport) -> Response {
  database.write(request, staff, (state, tx) => {
    claim succeeds
      == (access.is_staff(old tx)
        and (old state).units.has(unit)
        and is_timely(new.seen_at, (old state).lock_reports.row(unit), (old tx).now))
    claim if succeeds {
      state.is_reported_locked(unit) == new.is_fitted
        and state.lock_reports.row(unit)?.seen_at == some(new.seen_at else (old tx).now)
        and state.lock_reports.differs_only_at((old state).lock_reports, unit)
    }

    access.check_staff(tx)
    if not state.units.has(unit) { fail error.not_found() }
    if new.seen_at is some(seen_at) {
      if seen_at > tx.now { fail error.bad_request("A report can't be from the future.") }
      if state.lock_reports.get(unit) is some(last) and seen_at < last.seen_at {
        fail error.conflict("That unit has a later report.", code: "stale_report")
      }
    }

    report = LockReport {
      is_fitted: new.is_fitted,
      seen_at: new.seen_at else tx.now,
      by: tx.user_id,
    }

    state.lock_reports.put(unit, report)
    http.json_of(200, view(state, unit, site_clock.at(tx.now).date))
  })
}
