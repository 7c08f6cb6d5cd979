// A rental's rent: when each month's is due, how much it is, and how many have been posted.
part earlier/rents

import json { Json }
import time { Date }
import server/store
import ./account { Account }
import ./entries { Cents, Charge }
import ./late_fee { PendingFee }

const notice_days = 30

// The amount of each rent that is due on or after `from`.
pub data Rate is Json { cents: Cents, from: Date }

pub type DueDay = Int where 1 <= it <= 31

// This month's rent was `old_cents` until `made_on`.
data Raise { month: Size, old_cents: Cents, made_on: Date }

// Months are numbered from 0, whose rent is due on `first.from`.
pub type Rent {
  pub readonly first: Rate,
  changes: List<Rate> = [],  // The last one that has begun by a due date applies.
  pub readonly months_posted: Size = 0,
  pub readonly pending_fees: List<PendingFee> = [],
  moved_to: DueDay? = none,
  raises: List<Raise> = [],         // those that a move could still leave with too little notice
  has_undated_raises: Bool = true,  // It's true of a rent that was saved before `raises` was.
}

pub Rent is store.Row

pub fn Rent.new(first: Rate) -> Rent { Rent { first, has_undated_raises: false } }

// Why the rent can't be set, or its due day moved.
pub table Refusal | message: Literal {
  rent_not_begun  | "No rent has been posted yet, so set its terms again."
  backdated_rent  | "The rent can't be set from a day that has passed."
  short_notice    | "That would raise a rent that is due in fewer than 30 days."
}

pub spec fn month_number(date: Date) -> Int { date.year * 12 + date.month }

pub fn Rent.due_day(self) -> DueDay { @moved_to else @first.from.day }

// Each month is counted from the first, so neither a short month nor a new due day moves a rent to
// another. This goes by the present terms, which a rent that was posted may not have had. The
// calendar ends with the year 9999.
pub fn Rent.of_month(self, month: Int) -> Charge? {
  claim (result is not none) == (1 <= month_number(@first.from) + month <= 120_000)
  claim if result is some(rent) {
    month_number(rent.due_on) == month_number(@first.from) + month
      and rent.due_on.day == min(@due_day(), rent.due_on.with_day(31).day)
  }

  claim if @changes.is_empty() and result is some(rent) { rent.cents == @first.cents }

  due_on = (try @first.from.plus_months(month)).with_day(@due_day())
  cents = @changes.last_where(change => change.from <= due_on)?.cents else @first.cents
  Charge { cents, due_on }
}

pub spec fn Rent.has_terms_of(self, other: Rent) -> Bool {
  @first == other.first and @changes == other.changes and @moved_to == other.moved_to
}

pub fn Rent.next(self) -> Charge? { @of_month(@months_posted) }

pub fn Rent.mark_posted(edit self, fee: PendingFee? = none) {
  @months_posted += 1
  if fee is some(pending) { @pending_fees.push(pending) }
}

// Returns the fees that have to be posted today, oldest rent first. They are no longer pending.
pub fn Rent.draw_fees(edit self, account: Account, today: Date) -> List<PendingFee> {
  claim result == (old @pending_fees).filter(fee => fee.is_earned(account, today))
  claim every fee: PendingFee {
    @pending_fees.has(fee) == ((old @pending_fees).has(fee) and not result.has(fee))
  }

  claim identical(self, Rent { ..old self, pending_fees: @pending_fees })

  drawn = @pending_fees.filter(fee => fee.is_drawn(account, today))
  @pending_fees.retain(fee => not drawn.has(fee))
  drawn
}

pub fn Rent.set(edit self, rate: Rate, today: Date) {
  spec was = old self
  spec has_begun = was.months_posted > 0

  claim if fails { identical(self, was) }
  claim succeeds == (rate.from >= today and not (has_begun and was.would_rise_soon(rate, today)))
  claim if succeeds and not has_begun { self == Rent(rate) }

  // Once the rent has begun, only amounts change, and just those of the rents from that day on.
  claim if has_begun {
    identical(self, Rent { ..was, changes: @changes, raises: @raises })
  }

  claim if succeeds and has_begun {
    every month: Size {
      if was.of_month(month) is some(rent) {
        @of_month(month)
          == if rent.due_on >= rate.from { Charge { ..rent, cents: rate.cents } } else { rent }
      }
    }
  }

  // Whatever is asked for, no rent of the next 30 days goes up.
  claim every month: Size {
    if has_begun
        and month >= was.months_posted
        and was.of_month(month) is some(rent)
        and time.days_between(today, rent.due_on) < 30 {
      @of_month(month) is some(now) and now.due_on == rent.due_on and now.cents <= rent.cents
    }
  }

  claim if has_begun { @keeps_notice_of(was, today) }

  if rate.from < today { fail Refusal.backdated_rent }
  if @months_posted == 0 {
    self = Rent(rate)
    return
  }

  if @is_short_notice(rate, today) { fail Refusal.short_notice }
  before = copy self
  @changes.retain(change => change.from < rate.from)
  @changes.push(rate)
  @note_raises(before, today)
}

pub fn Rent.move_due_day(edit self, day: DueDay, today: Date) {
  spec was = old self
  spec wanted = Rent { ..was, moved_to: day }

  claim if fails or day == was.due_day() { identical(self, was) }
  claim succeeds
    == (was.months_posted > 0
      and (day == was.due_day()
        or not (wanted.has_rent_before(today) or wanted.rises_too_soon(was, today))))

  // No month is skipped or posted again, and the rates and the pending fees stay as they were.
  claim identical(self, Rent { ..was, moved_to: @moved_to, raises: @raises })
  claim if succeeds { @due_day() == day }

  claim @keeps_notice_of(was, today)

  if @months_posted == 0 { fail Refusal.rent_not_begun }
  if day == @due_day() { return }

  var moved = Rent { ..self, moved_to: day }
  if moved.next() is some(rent) and rent.due_on < today { fail Refusal.backdated_rent }
  moved.note_raises(self, today)
  if moved.raises.any(raise => moved.is_too_soon_after(raise)) { fail Refusal.short_notice }
  self = moved
}

spec fn Rent.has_rent_before(self, today: Date) -> Bool {
  @of_month(@months_posted) is some(rent) and rent.due_on < today
}

// Whether a rent is due fewer than 30 days after it was raised, either today or earlier.
spec fn Rent.rises_too_soon(self, was: Rent, today: Date) -> Bool {
  (any month: Size {
    month >= @months_posted
      and was.of_month(month) is some(rent)
      and @exceeds(month, rent.cents, today)
  })
    or any raise in @raises {
      raise.month >= @months_posted and @exceeds(raise.month, raise.old_cents, raise.made_on)
    }
}

// Whether this month's rent is more than `cents`, and is due fewer than 30 days after `date`.
spec fn Rent.exceeds(self, month: Size, cents: Int, date: Date) -> Bool {
  @of_month(month) is some(rent)
    and rent.cents > cents
    and time.days_between(date, rent.due_on) < 30
}

// The tenant saw on `seen_on` that this month's rent was `cents`. Any more is due at least 30 days
// later, and either its month begins after those or a raise is on record to keep it there.
spec fn Rent.honors(self, month: Size, cents: Int, seen_on: Date) -> Bool {
  rent = @of_month(month) else return true
  rent.cents <= cents
    or (time.days_between(seen_on, rent.due_on) >= 30
      and (time.days_between(seen_on, rent.due_on.with_day(1)) >= 30 or any raise in @raises {
        raise.month == month
          and raise.old_cents <= cents
          and time.days_between(seen_on, raise.made_on) >= 0
      }))
}

// Terms honor what they show, and each change claims this. So no series of changes brings a rent
// above what the tenant saw for it in the 30 days before it's due.
spec fn Rent.keeps_notice_of(self, was: Rent, today: Date) -> Bool {
  every month: Size, cents: Int, seen_on: Date {
    if month >= was.months_posted
        and time.days_between(seen_on, today) >= 0
        and was.honors(month, cents, seen_on) {
      @honors(month, cents, seen_on)
    }
  }
}

// Notes each rent that is more than it was `before`. That isn't needed for a month that begins
// after the notice is over, since no rent is moved out of its month.
fn Rent.note_raises(edit self, before: Rent, today: Date) {
  claim identical(self, Rent { ..old self, raises: @raises })
  claim every raise: Raise {
    @raises.has(raise)
      == (raise.month >= @months_posted
        and ((old @raises).has(raise) or (old self).makes(raise, before, today)))
  }

  claim @has_raises_since(before, today)

  var month = @months_posted
  @raises.retain(raise => raise.month >= month)
  while before.of_month(month) is some(was) and is_within_notice(today, was.due_on.with_day(1)) {
    invariant month >= @months_posted and identical(self, Rent { ..old self, raises: @raises })
    invariant every raise: Raise {
      @raises.has(raise)
        == (raise.month >= @months_posted
          and ((old @raises).has(raise)
            or (raise.month < month and (old self).makes(raise, before, today))))
    }

    invariant every earlier: Size {
      if @months_posted <= earlier < month { @has_raise_of(earlier, before, today) }
    }

    if @of_month(month) is some(rent) and rent.cents > was.cents {
      @raises.push(Raise { month, old_cents: was.cents, made_on: today })
    }

    month += 1
  }
}

spec fn Rent.makes(self, raise: Raise, before: Rent, today: Date) -> Bool {
  before.of_month(raise.month) is some(was)
    and @of_month(raise.month) is some(rent)
    and rent.cents > was.cents
    and time.days_between(today, was.due_on.with_day(1)) < 30
    and raise.old_cents == was.cents
    and raise.made_on == today
}

spec fn Rent.has_raises_since(self, before: Rent, today: Date) -> Bool {
  every month: Size {
    if month >= @months_posted { @has_raise_of(month, before, today) }
  }
}

spec fn Rent.has_raise_of(self, month: Size, before: Rent, today: Date) -> Bool {
  was = before.of_month(month) else return true
  raise = Raise { month, old_cents: was.cents, made_on: today }
  not @makes(raise, before, today) or @raises.has(raise)
}

fn Rent.is_too_soon_after(self, raise: Raise) -> Bool {
  @of_month(raise.month) is some(rent)
    and rent.cents > raise.old_cents
    and is_within_notice(raise.made_on, rent.due_on)
}

fn is_within_notice(given_on: Date, date: Date) -> Bool {
  time.days_between(given_on, date) < notice_days
}

spec fn Rent.would_rise_soon(self, rate: Rate, today: Date) -> Bool {
  any month: Size {
    month >= @months_posted
      and @of_month(month) is some(rent)
      and rent.due_on >= rate.from
      and time.days_between(today, rent.due_on) < 30
      and rent.cents < rate.cents
  }
}

fn Rent.is_short_notice(self, rate: Rate, today: Date) -> Bool {
  claim result == @would_rise_soon(rate, today)

  var month = @months_posted
  while @of_month(month) is some(rent) and is_within_notice(today, rent.due_on) {
    if rent.due_on >= rate.from and rent.cents < rate.cents { return true }
    month += 1
  }

  false
}
