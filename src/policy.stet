// The owner's rules.
import json { Json }
import time { Date }
import ./entries { Cents }

// The steps by which access narrows, in order. Each needs a notice of its own.
pub type Step =
  | curfew    // All of the tenant's codes work only during opening hours.
  | lockout   // The codes no longer open the way to this unit.
  | overlock  // Staff add a padlock to this unit.

pub type DaysOverdue = Int where 1 <= it <= 3_650
pub type WaitingDays = Int where 0 <= it <= 3_650

// A step's notice counts only if it's delivered once the debt is `days_overdue` days late. The step
// begins after `waiting_days` whole days, which don't include the day of delivery.
pub data StepRule is Json { days_overdue: DaysOverdue, waiting_days: WaitingDays }

// No notice counts for a debt of less than `min_overdue_cents`.
pub data Policy is Json {
  min_overdue_cents: Cents,
  curfew: StepRule,
  lockout: StepRule,
  overlock: StepRule,
}

pub const default_policy = Policy {
  min_overdue_cents: 1_000,
  curfew: StepRule { days_overdue: 5, waiting_days: 3 },
  lockout: StepRule { days_overdue: 10, waiting_days: 5 },
  overlock: StepRule { days_overdue: 20, waiting_days: 10 },
}

pub fn Policy.rule_for(self, step: Step) -> StepRule {
  match step {
    :curfew => @curfew
    :lockout => @lockout
    :overlock => @overlock
  }
}

// A policy that the owner replaced, at some time on `last_day`.
pub data PastPolicy { policy: Policy, last_day: Date }

// No notice counts sooner, for less, or with a shorter wait than under `other`.
pub spec fn Policy.is_as_mild_as(self, other: Policy) -> Bool {
  @min_overdue_cents >= other.min_overdue_cents
    and @curfew.is_as_mild_as(other.curfew)
    and @lockout.is_as_mild_as(other.lockout)
    and @overlock.is_as_mild_as(other.overlock)
}

spec fn StepRule.is_as_mild_as(self, other: StepRule) -> Bool {
  @days_overdue >= other.days_overdue and @waiting_days >= other.waiting_days
}

// Takes each figure from whichever policy is easier on the tenant.
pub fn Policy.softened_by(self, other: Policy) -> Policy {
  Policy {
    min_overdue_cents: max(@min_overdue_cents, other.min_overdue_cents),
    curfew: @curfew.softened_by(other.curfew),
    lockout: @lockout.softened_by(other.lockout),
    overlock: @overlock.softened_by(other.overlock),
  }
}

fn StepRule.softened_by(self, other: StepRule) -> StepRule {
  StepRule {
    days_overdue: max(@days_overdue, other.days_overdue),
    waiting_days: max(@waiting_days, other.waiting_days),
  }
}
