// The owner's rules.
import json { Json }
import ./entries { Cents }

// The steps by which access narrows, in order. Each needs a notice of its own.
pub type Step =
  | curfew    // All of the tenant's codes work only during opening hours.
  | lockout   // The codes no longer open the way to this unit.
  | overlock  // Staff add a padlock to this unit.

pub type DaysOverdue = Int where 1 <= it <= 3_650
pub type WaitingDays = Int where 0 <= it <= 3_650

// A step's notice counts only if it's delivered once the debt is `days_overdue` days late. The step
// begins after `waiting_days` whole days, which don't include the day of delivery.
pub data StepRule is Json { days_overdue: DaysOverdue, waiting_days: WaitingDays }

// No notice counts for a debt of less than `min_overdue_cents`.
pub data Policy is Json {
  min_overdue_cents: Cents,
  curfew: StepRule,
  lockout: StepRule,
  overlock: StepRule,
}

pub const default_policy = Policy {
  min_overdue_cents: 1_000,
  curfew: StepRule { days_overdue: 5, waiting_days: 3 },
  lockout: StepRule { days_overdue: 10, waiting_days: 5 },
  overlock: StepRule { days_overdue: 20, waiting_days: 10 },
}

pub fn Policy.rule_for(self, step: Step) -> StepRule {
  match step {
    :curfew => @curfew
    :lockout => @lockout
    :overlock => @overlock
  }
}
