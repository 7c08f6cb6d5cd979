// Which access points a code opens. Throughout, `loan` is none for a tenant's own code.
import time { Date }
import ./codes { Loan }
import ./hours { Period }
import ./site { Route }
import ./tenancy { Rental }

// A rental, with the route to its unit.
pub data Holding { id: Text, rental: Rental, route: Route }

// Whether a code is meant for this rental at all, whatever is owed.
pub spec fn is_for(loan: Loan?, id: Str, rental: Rental, today: Date) -> Bool {
  not rental.is_ended
    and if loan is some(lent) {
      lent.rentals.has(id) and if lent.last_day is some(last) { today <= last }
    }
}

spec fn may_enter(holdings: [Holding], period: Period, today: Date) -> Bool {
  period is :opening
    or (period is :extended and every holding in holdings {
      holding.rental.is_ended or not holding.rental.account.has_earned(:curfew, today)
    })
}

spec fn may_visit(holding: Holding, loan: Loan?, today: Date) -> Bool {
  is_for(loan, holding.id, holding.rental, today)
    and not holding.rental.account.has_earned(:lockout, today)
}

fn is_site_open(holdings: [Holding], period: Period, today: Date) -> Bool {
  claim result == may_enter(holdings, period, today)

  match period {
    :opening => true
    :extended => not holdings.any(holding => holding.rental.is_under(:curfew, today))
    :closed => false
  }
}

fn is_unit_open(holding: Holding, loan: Loan?, today: Date) -> Bool {
  claim result == may_visit(holding, loan, today)

  if loan is some(lent) and (lent.has_expired(today) or not lent.rentals.has(holding.id)) {
    return false
  }

  not holding.rental.is_ended and not holding.rental.is_under(:lockout, today)
}

pub spec fn Holding.passes(self, point: Str) -> Bool {
  any name in @route { name == point }
}

// A lockout takes away a unit and never an access point, so a gate or a door that also leads to
// another of the tenant's units stays open.
pub fn open_points(holdings: [Holding], loan: Loan?, period: Period, today: Date) -> Set<Text> {
  claim every point: Text {
    result.has(point)
      == (may_enter(holdings, period, today)
        and any holding in holdings { holding.passes(point) and may_visit(holding, loan, today) })
  }

  // A paid-up unit can be reached during opening hours, whatever is owed for the others.
  claim every holding in holdings {
    if period is :opening
        and is_for(loan, holding.id, holding.rental, today)
        and not holding.rental.account.is_in_arrears(today) {
      every point: Text {
        if holding.passes(point) { result.has(point) }
      }
    }
  }

  var points = Set<Text>()
  if not is_site_open(holdings, period, today) { return points }
  for holding in holdings {
    if is_unit_open(holding, loan, today) { add_route(edit points, holding) }
  }

  points
}

fn add_route(edit points: Set<Text>, holding: Holding) {
  claim every point: Text {
    points.has(point) == ((old points).has(point) or holding.passes(point))
  }

  for name in holding.route { points.add(name) }
}
