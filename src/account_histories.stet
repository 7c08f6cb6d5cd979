// Proves what becomes of a notice or a rent over any run of later entries. Nothing calls this code.
part of account

// An entry that staff send or billing posts, which may be refused. The policy may change between
// any two.
pub data Attempt {
  reference: Reference,
  entry: Entry,
  policy: Policy,
  today: Date,
  drawn_by: Size?,
}

fn Account.attempt(edit self, attempt: Attempt) -> Bool {
  @post(attempt.reference, attempt.entry, attempt.policy, attempt.today, attempt.drawn_by) catch _ {
    return false
  }

  true
}

// If too little was overdue for a notice as its day ended, or at any time since, it's refused
// whatever bounces or is ruled afterward. Only a charge that was due before that day can alter
// that.
pub fn groundless_notice_stays_refused(
  edit account: Account,
  between: [Attempt],
  last: Attempt,
) -> Bool {
  claim result

  :notice(notice) = last.entry else return true
  days = last.policy.rule_for(notice.step).days_overdue
  if account.late_by(days, notice.delivered_on) >= last.policy.min_overdue_cents { return true }

  for attempt in between {
    invariant account.least_shortfall(days, notice.delivered_on) < last.policy.min_overdue_cents

    if attempt.today <= notice.delivered_on { return true }
    if attempt.entry is :charge(charge) and charge.due_on < notice.delivered_on { return true }
    _ = account.attempt(attempt)
  }

  not account.attempt(last)
}

// Once a payment or a dispute has ended the arrears or a notice, the account never gains a notice
// that was delivered before that day.
pub fn spent_notice_stays_spent(edit account: Account, first: Attempt, later: [Attempt]) -> Bool {
  claim result

  had = account.notices.size
  if first.entry is not :payment(_) | :dispute(_) { return true }
  if not account.attempt(first) { return true }
  if account.notices.size == had and not account.is_paid_up(first.today) { return true }

  kept = account.notices
  for attempt in later {
    invariant account.fresh_start is some(day) and day >= first.today
    invariant every notice in account.notices {
      kept.has(notice) or notice.delivered_on >= first.today
    }

    if attempt.today < first.today { return true }
    _ = account.attempt(attempt)
  }

  account.notices.all(notice => kept.has(notice) or notice.delivered_on >= first.today)
}

// Whatever has happened since a notice was recorded, a tenant is rid of it who pays by its last
// waiting day what is owed of the charges from before its delivery. Newer debt makes no difference,
// and nor does a charge that was posted since, whatever its due date.
pub fn notice_paid_in_time_ends(
  edit account: Account,
  first: Attempt,
  between: [Attempt],
  last: Attempt,
) -> Bool {
  claim result

  spec was = account
  posted = account.bills.size
  if first.entry is not :notice(_) or not account.attempt(first) { return true }
  served = copy (account.notices.last() else return false)
  figures = served.figures() else return false
  for attempt in between {
    invariant account.comes_after(was)

    _ = account.attempt(attempt)
  }

  :payment(payment) = last.entry else return true
  if last.today > served.last_waiting_day() { return true }
  noticed = Account { ..Account(), bills: copy account.bills[..posted], receipts: account.receipts }
  if payment.cents < noticed.overdue(served.delivered_on) { return true }
  if not account.attempt(last) { return false }
  proof demand_left_is_owed(was, account, figures, served.delivered_on)
  not account.notices.has(served)
}

// It has the charges and payments of `was`, and no bounce has been undone.
spec fn Account.comes_after(self, was: Account) -> Bool {
  was.bills.size <= @bills.size
    and was.receipts.size <= @receipts.size
    and (every at, bill in was.bills { @bills[at].due_on == bill.due_on })
    and cleared(@receipts[..was.receipts.size]) <= cleared(was.receipts)
}

// A notice never asks for more than is owed of its charges.
proof fn demand_left_is_owed(was: Account, now: Account, figures: Figures, day: Date) {
  require now.comes_after(was) and figures.undisputed.size == was.bills.size
  require every at, bill in was.bills { figures.undisputed[at] == bill.cents - bill.disputed }
  require figures.demand.cents <= was.shortfall(1, day) and figures.demand.days_late == 1
  require figures.receipt_count == was.receipts.size

  claim now.notice_demand_left_spec(figures, day)
    <= now.owed_of_first_bills_spec(was.bills.size, day)

  fall_is_all_that_is_lost(was.bills, now.bills[..was.bills.size], figures.undisputed, 1, day)
}

// She is also rid of it once her payments since its recording, less those that bounced, come to
// what was then owed of those charges. That holds whatever older debt has come back meanwhile.
pub fn noticed_sum_is_enough(
  edit account: Account,
  first: Attempt,
  between: [Attempt],
  last: Attempt,
) -> Bool {
  claim result

  :notice(notice) = first.entry else return true
  (noticed, earlier) = (account.overdue(notice.delivered_on), account.receipts.size)
  if not account.attempt(first) { return true }
  served = copy (account.notices.last() else return false)
  for attempt in between {
    invariant earlier <= account.receipts.size

    _ = account.attempt(attempt)
  }

  if last.entry is not :payment(_) or last.today > served.last_waiting_day() { return true }
  if not account.attempt(last) { return false }
  paid = account.receipts[earlier..].sum(receipt => receipt.credit())
  paid < noticed or not account.notices.has(served)
}

// For as long as a notice stands, it would still have counted when it was recorded if its charges
// had already been disputed and waived as they are now, and without the fee on any rent that has
// fallen too low for it since.
pub fn standing_notice_would_have_counted(
  edit account: Account,
  first: Attempt,
  later: [Attempt],
) -> Bool {
  claim result

  :notice(notice) = first.entry else return true
  was = account
  if not account.attempt(first) { return true }

  served = copy (account.notices.last() else return false)
  figures = served.figures() else return false
  Figures { ground, minimum, undisputed, .. } = figures
  for attempt in later {
    invariant account.notices.get(Int(notice.step)) == some(served)
    invariant every at, bill in was.bills { account.bills[at].due_on == bill.due_on }
    invariant account.notice_ground_left_spec(ground, undisputed, notice.delivered_on) >= minimum

    spec before = account
    _ = account.attempt(attempt)
    if account.notices.size <= Int(notice.step) { return true }

    // A notice is judged again at each dispute, and no other entry takes anything off its debt.
    if attempt.entry is not :dispute(_) {
      proof fall_never_grows(
        before.bills_to_judge_spec(undisputed),
        account.bills_to_judge_spec(undisputed),
        undisputed,
        ground.days_late,
        notice.delivered_on,
      )
    }
  }

  var in_hindsight = Account { ..was, bills: account.bills_to_judge(undisputed) }
  proof fall_is_all_that_is_lost(
    was.bills, in_hindsight.bills, undisputed, ground.days_late, notice.delivered_on,
  )
  in_hindsight.attempt(first)
}

proof fn fall_never_grows(was: [Bill], now: [Bill], undisputed: [Int], days: Int, day: Date) {
  require was.size == now.size and every at, bill in was {
    now[at].due_on == bill.due_on and now[at].cents - now[at].disputed >= bill.cents - bill.disputed
  }

  claim fall_spec(now, undisputed, days, day) <= fall_spec(was, undisputed, days, day)

  if not was.is_empty() {
    fall_never_grows(was[..was.size - 1], now[..now.size - 1], undisputed, days, day)
  }
}

// Whatever has come off a notice's charges is counted against its debt.
proof fn fall_is_all_that_is_lost(
  was: [Bill],
  now: [Bill],
  undisputed: [Int],
  days: Int,
  day: Date,
) {
  require was.size == now.size and was.size <= undisputed.size
  require every at, bill in was {
    now[at].due_on == bill.due_on and undisputed[at] == bill.cents - bill.disputed
  }

  claim billed_late(now, days, day)
    >= billed_late(was, days, day) - fall_spec(now, undisputed, days, day)

  if was.is_empty() { return }
  fall_is_all_that_is_lost(was[..was.size - 1], now[..now.size - 1], undisputed, days, day)
}

// Once all that is due before some day has been paid or disputed, no part of a charge that was due
// before then counts as unpaid again, until a payment bounces or a dispute is rejected. That holds
// whatever is charged later, so a rent that is paid before its fee day draws no fee.
pub fn paid_charge_stays_paid(
  edit account: Account,
  at: Size,
  day: Date,
  later: [Attempt],
) -> Bool {
  claim result

  due_on = account.bills.get(at)?.due_on else return true
  if due_on >= day or not account.is_paid_up(day) { return true }

  proof share_is_within_arrears(account.bills, at, day)
  for attempt in later {
    invariant at < account.bills.size and account.bills[at].due_on == due_on
    invariant account.owed_of_first_bills_spec(at, due_on)
        + account.bills[at].cents
        - account.bills[at].disputed
      <= 0

    if attempt.entry is :bounce(_) { return true }
    if attempt.entry is :ruling(ruling)
        and account.bills.find_where(bill => bill.reference == ruling.charge) is some(ruled)
        and ruling.waived_cents < account.bills[ruled].disputed {
      return true
    }

    _ = account.attempt(attempt)
  }

  account.fee_rent_unpaid_oldest_first(at) == 0
}

proof fn share_is_within_arrears(bills: [Bill], at: Int, day: Date) {
  require 0 <= at < bills.size and bills[at].due_on < day
  claim billed_late(bills[..at], 1, bills[at].due_on) + bills[at].cents - bills[at].disputed
    <= billed_late(bills, 1, day)
}

// A rent draws no fee if its amount is paid between its posting and its fee day, in any number of
// payments that don't bounce. That holds whatever else is owed, or is charged or comes back later.
pub fn rent_paid_in_time_draws_no_fee(
  edit account: Account,
  fee: PendingFee,
  in_time: [Attempt],
  later: [Attempt],
  today: Date,
) -> Bool {
  claim result

  rent = account.bills.get(fee.rent_bill)?.cents else return true
  first = account.receipts.size
  for attempt in in_time {
    invariant account.is_paying_for(fee, rent, first, account.receipts.size)

    if time.days_between(fee.rent_posted_on, attempt.today) >= fee.days_overdue { return true }
    _ = account.attempt(attempt)
  }

  end = account.receipts.size
  for attempt in later {
    invariant account.is_paying_for(fee, rent, first, end)

    _ = account.attempt(attempt)
  }

  proof run_is_cleared_in_time(account.receipts, first, end, fee)
  paid = account.receipts[first..end].sum(receipt => receipt.credit())
  paid < rent or not fee.is_drawn(account, today)
}

// The fee's rent is at most `rent`, and the payments from `first` to `end` were in time for it.
spec fn Account.is_paying_for(self, fee: PendingFee, rent: Int, first: Int, end: Int) -> Bool {
  @bills.get(fee.rent_bill) is some(bill)
    and bill.cents <= rent
    and are_in_time(@receipts, first, end, fee)
}

spec fn are_in_time(receipts: [Receipt], first: Int, end: Int, fee: PendingFee) -> Bool {
  0 <= first <= end <= receipts.size and every at in first..end {
    receipts[at].is_in_time(fee.rent_bill, fee.days_overdue, fee.rent_posted_on)
  }
}

proof fn run_is_cleared_in_time(receipts: [Receipt], first: Int, end: Int, fee: PendingFee) {
  require are_in_time(receipts, first, end, fee)
  claim cleared(receipts[first..end])
    <= cleared_in_time(receipts, fee.rent_bill, fee.days_overdue, fee.rent_posted_on)

  if first < end {
    run_is_cleared_in_time(receipts[..receipts.size - 1], first, min(end, receipts.size - 1), fee)
  }
}
