// The fee that a rent draws if it's left unpaid.
import json { Json }
import time { Date }
import ./account { Account }
import ./entries { Cents, CentsOrZero }
import ./policy { DaysOverdue }

// The days are counted from the rent's posting. With 0 cents there is no fee.
pub data LateFee is Json { cents: CentsOrZero, days_overdue: DaysOverdue }

pub const default_late_fee = LateFee { cents: 0, days_overdue: 5 }

// A fee that a rent hasn't drawn, on the terms that were in force when the rent was posted. It's
// kept after the rent is paid, since the payment may bounce.
pub data PendingFee {
  cents: Cents,
  days_overdue: DaysOverdue,
  rent_bill: Size,  // the rent's position in the account
  rent_due_on: Date,
  rent_posted_on: Date,
}

pub spec fn PendingFee.is_earned(self, account: Account, today: Date) -> Bool {
  today.day_number() >= @rent_posted_on.day_number() + @days_overdue
    and account.fee_rent_unpaid_oldest_first_spec(@rent_bill) > @cents
    and account.fee_rent_unpaid_in_time_spec(@rent_bill, @days_overdue, @rent_posted_on) > @cents
}

pub fn PendingFee.is_drawn(self, account: Account, today: Date) -> Bool {
  claim result == @is_earned(account, today)

  time.days_between(@rent_posted_on, today) >= @days_overdue
    and account.fee_rent_unpaid_oldest_first(@rent_bill) > @cents
    and account.fee_rent_unpaid_in_time(@rent_bill, @days_overdue, @rent_posted_on) > @cents
}
