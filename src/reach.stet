// Which access points a code opens.
import time { Date }
import ./codes { Loan }
import ./hours { Period }
import ./site { Route }
import ./tenancy { Rental }

// A rental, with the route to its unit.
pub data Holding { id: Text, rental: Rental, route: Route }

// Returns the units that a tenant with these holdings may go to.
fn reachable(holdings: [Holding], period: Period, today: Date) -> List<Holding> {
  may_enter = match period {
    :opening => true
    :extended => not holdings.any(holding => holding.rental.is_under(:curfew, today))
    :closed => false
  }

  holdings.filter(holding => {
    may_enter and not holding.rental.is_ended and not holding.rental.is_under(:lockout, today)
  })
}

// A lockout takes away a unit and never an access point, so a gate or a door that also leads to
// another of the tenant's units stays open. `loan` is none for the tenant's own code.
pub fn open_points(holdings: [Holding], loan: Loan?, period: Period, today: Date) -> Set<Text> {
  var points = Set<Text>()
  for holding in reachable(holdings, period, today) {
    if loan is some(lent) and (lent.has_expired(today) or not lent.rentals.has(holding.id)) {
      continue
    }

    for point in holding.route { points.add(point) }
  }

  points
}
