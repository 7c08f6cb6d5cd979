// A rental's rent: when each month's is due, how much it is, and how many have been posted.
import json { Json }
import time { Date }
import server/store
import ./account { Account }
import ./entries { Cents, Charge }
import ./late_fee { PendingFee }

const notice_days = 30

// The amount of each rent that is due on or after `from`.
pub data Rate is Json { cents: Cents, from: Date }

// Months are numbered from 0, whose rent is due on `first.from`.
pub type Rent {
  pub readonly first: Rate,
  changes: List<Rate> = [],  // The last one that has begun by a due date applies.
  pub readonly months_posted: Size = 0,
  pub readonly pending_fees: List<PendingFee> = [],
}

pub Rent is store.Row

pub fn Rent.new(first: Rate) -> Rent { Rent { first } }

// Why the rent can't be set.
pub table Refusal | message: Literal {
  backdated_rent  | "The rent can't be set from a day that has passed."
  short_notice    | "That would raise a rent that is due in fewer than 30 days."
}

// Each due date is counted from the first, so a short month doesn't move the later ones. The
// calendar ends with the year 9999.
pub fn Rent.of_month(self, month: Int) -> Charge? {
  due_on = try @first.from.plus_months(month)
  cents = @changes.last_where(change => change.from <= due_on)?.cents else @first.cents
  Charge { cents, due_on }
}

pub fn Rent.next(self) -> Charge? { @of_month(@months_posted) }

pub fn Rent.mark_posted(edit self, fee: PendingFee? = none) {
  @months_posted += 1
  if fee is some(pending) { @pending_fees.push(pending) }
}

// Returns the fees that have to be posted today, oldest rent first. They are no longer pending.
pub fn Rent.draw_fees(edit self, account: Account, today: Date) -> List<PendingFee> {
  drawn = @pending_fees.filter(fee => fee.is_drawn(account, today))
  @pending_fees.retain(fee => not drawn.has(fee))
  drawn
}

pub fn Rent.set(edit self, rate: Rate, today: Date) {
  if rate.from < today { fail Refusal.backdated_rent }
  if @months_posted == 0 {
    self = Rent(rate)
    return
  }

  if @is_short_notice(rate, today) { fail Refusal.short_notice }
  @changes.retain(change => change.from < rate.from)
  @changes.push(rate)
}

fn Rent.is_short_notice(self, rate: Rate, today: Date) -> Bool {
  var month = @months_posted
  while @of_month(month) is some(rent) and time.days_between(today, rent.due_on) < notice_days {
    if rent.due_on >= rate.from and rent.cents < rate.cents { return true }
    month += 1
  }

  false
}
