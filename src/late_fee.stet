// The fee that a rent draws if it's left unpaid.
import json { Json }
import ./entries { CentsOrZero }
import ./policy { DaysOverdue }

// The days are counted from the rent's posting. With 0 cents there is no fee.
pub data LateFee is Json { cents: CentsOrZero, days_overdue: DaysOverdue }

pub const default_late_fee = LateFee { cents: 0, days_overdue: 5 }
