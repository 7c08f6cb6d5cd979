// What the stored rows say about a notice, a unit, a tenant or a code.
part of state

// The policy is as mild as the present one, and as each that has been in force since `day` began.
pub spec fn State.is_fair_since(self, day: Date, policy: Policy) -> Bool {
  policy.is_as_mild_as(@policy) and every number: Int {
    if @past_policies.row(number) is some(past) and day <= past.last_day {
      policy.is_as_mild_as(past.policy)
    }
  }
}

// What a notice that was delivered on `day` goes by, however late it's recorded.
pub fn State.policy_since(self, day: Date) -> Policy {
  claim @is_fair_since(day, result)

  // It's no milder than it has to be.
  claim every other: Policy {
    if @is_fair_since(day, other) { other.is_as_mild_as(result) }
  }

  var mildest = @policy
  for past in @past_policies.all().values() {
    if day <= past.last_day { mildest = mildest.softened_by(past.policy) }
  }

  mildest
}

pub spec fn State.has_reference(self, rental: Str, reference: Str) -> Bool {
  any key: (Text, Int) {
    @journal.row(key) is some(earlier) and key.0 == rental and earlier.reference == reference
  }
}

// Returns the rental that occupies this unit now.
pub fn State.rental_of(self, unit: Str) -> Rental? {
  claim if result is some(rental) { rental.unit == unit and not rental.is_ended }
  claim every id: Text {
    if @rentals.row(id) is some(rental) and rental.unit == unit and not rental.is_ended {
      result == some(rental)
    }
  }

  @rentals.find(it => it.occupied_unit, unit)?.1
}

pub spec fn State.is_reported_locked(self, unit: Str) -> Bool {
  @lock_reports.row(unit) is some(last) and last.is_fitted
}

pub spec fn State.is_unit_under(self, unit: Str, step: Step, today: Date) -> Bool {
  any id: Text {
    @rentals.row(id) is some(rental)
      and rental.unit == unit
      and not rental.is_ended
      and rental.account.has_earned(step, today)
  }
}

pub spec fn State.is_rented(self, unit: Str) -> Bool {
  any id: Text {
    @rentals.row(id) is some(rental) and rental.unit == unit and not rental.is_ended
  }
}

// What staff should do at this unit, from the stored rows alone.
pub spec fn State.needed_action(self, unit: Str, today: Date) -> Action? {
  if @is_unit_under(unit, :overlock, today) == @is_reported_locked(unit) { return none }
  if @is_reported_locked(unit) { :remove } else { :add }
}

pub fn State.is_overlocked(self, unit: Str) -> Bool {
  @lock_reports.get(unit)?.is_fitted else false
}

pub fn State.lock_action(self, unit: Str, today: Date) -> Action? {
  claim result == @needed_action(unit, today)

  locks.action_for(@rental_of(unit), @is_overlocked(unit), today)
}

pub fn State.rentals_of(self, tenant: Str) -> List<(Text, Rental)> {
  claim every item: (Text, Rental) {
    result.has(item) == (@rentals.row(item.0) == some(item.1) and item.1.tenant == tenant)
  }

  claim every j in 0..result.size {
    every i in 0..j { result[i].0 < result[j].0 }
  }

  @rentals.all_with_key(it => it.tenant, tenant).to_list()
}

spec fn State.is_stored(self, holding: Holding) -> Bool {
  @rentals.row(holding.id) == some(holding.rental)
    and @units.row(holding.rental.unit) is some(unit)
    and unit.route == holding.route
}

pub fn State.holdings(self, tenant: Str) -> List<Holding> {
  claim every holding in result { holding.rental.tenant == tenant and @is_stored(holding) }

  claim every id: Text {
    if @rentals.row(id) is some(rental) and rental.tenant == tenant {
      any holding in result { holding.id == id }
    }
  }

  @rentals_of(tenant).map(((id, rental)) => {
    unit = @units.get(rental.unit) else panic("units are never removed")
    Holding { id, rental, route: unit.route }
  })
}

// Returns the codes that this tenant has lent and not taken back.
pub fn State.lent_by(self, tenant: Str) -> List<((Text, Text), Code)> {
  claim every item: ((Text, Text), Code) {
    (key, code) = item
    result.has(item)
      == (@codes.row(key) == some(code)
        and key.0 == tenant
        and code.loan is not none
        and not code.is_revoked)
  }

  claim every j in 0..result.size {
    every i in 0..j { result[i].0 < result[j].0 }
  }

  @codes.all_with_key(it => it.lent, tenant).to_list()
}

spec fn State.is_under_curfew(self, tenant: Str, today: Date) -> Bool {
  any id: Text {
    @rentals.row(id) is some(rental)
      and rental.tenant == tenant
      and not rental.is_ended
      and rental.account.has_earned(:curfew, today)
  }
}

// The point is on the way to a unit of this tenant's that the code is for, and isn't locked out.
spec fn State.is_on_the_way(self, tenant: Str, code: Code, point: Str, today: Date) -> Bool {
  any id: Text {
    @rentals.row(id) is some(rental)
      and rental.tenant == tenant
      and reach.is_for(code.loan, id, rental, today)
      and @leads_to(point, rental)
      and not rental.account.has_earned(:lockout, today)
  }
}

// What a keypad should answer, from the stored rows alone.
pub spec fn State.should_open(self, pin_hash: Str, point: Str, now: LocalTime) -> Bool {
  any key: (Text, Text) {
    @codes.row(key) is some(code)
      and code.pin_hash == pin_hash
      and not code.is_revoked
      and @is_on_the_way(key.0, code, point, now.date)
      and (@hours.is_opening(now)
        or (@hours.is_extended(now) and not @is_under_curfew(key.0, now.date)))
  }
}

pub fn State.pin_opens(self, pin: Str, point: Str, now: LocalTime) -> Bool {
  claim result == @should_open(hash_pin(pin), point, now)

  // The promise in SPEC.md, which holds however the steps are worked out: during opening hours, a
  // code opens the way to each paid-up unit that it's for.
  claim every key: (Text, Text) {
    every id: Text {
      if @codes.row(key) is some(typed)
          and typed.pin_hash == hash_pin(pin)
          and not typed.is_revoked
          and @rentals.row(id) is some(rental)
          and rental.tenant == key.0
          and not rental.is_ended
          and (typed.loan is none or reach.is_for(typed.loan, id, rental, now.date))
          and not rental.account.is_in_arrears(now.date)
          and @leads_to(point, rental)
          and @hours.is_opening(now) {
        result
      }
    }
  }

  ((tenant, _), code) = @codes.find(it => it.pin_hash, hash_pin(pin)) else return false
  @code_opens(tenant, code, point, @hours.period_at(now), now.date)
}

spec fn State.leads_to(self, point: Str, rental: Rental) -> Bool {
  @units.row(rental.unit) is some(unit) and any name in unit.route { name == point }
}

fn State.code_opens(
  self,
  tenant: Str,
  code: Code,
  point: Str,
  period: Period,
  today: Date,
) -> Bool {
  // A code opens just the way to its own tenant's units that aren't locked out.
  claim result
    == (not code.is_revoked
      and @is_on_the_way(tenant, code, point, today)
      and (period is :opening or (period is :extended and not @is_under_curfew(tenant, today))))

  not code.is_revoked and reach.open_points(@holdings(tenant), code.loan, period, today).has(point)
}
