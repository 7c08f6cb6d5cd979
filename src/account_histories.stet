// Proves what becomes of a notice over any run of later entries. Nothing calls this code.
part of account

// An entry that staff send, which may be refused. The policy may change between any two.
pub data Attempt { reference: Reference, entry: Entry, policy: Policy, today: Date }

fn Account.attempt(edit self, attempt: Attempt) -> Bool {
  @post(attempt.reference, attempt.entry, attempt.policy, attempt.today) catch _ { return false }
  true
}

// If too little was overdue for a notice as its day ended, or at any time since, it's refused
// whatever bounces or is ruled afterward. Only a charge that was due before that day can alter
// that.
pub fn groundless_notice_stays_refused(
  edit account: Account,
  between: [Attempt],
  last: Attempt,
) -> Bool {
  claim result

  :notice(notice) = last.entry else return true
  days = last.policy.rule_for(notice.step).days_overdue
  if account.late_by(days, notice.delivered_on) >= last.policy.min_overdue_cents { return true }

  for attempt in between {
    invariant account.least_shortfall(days, notice.delivered_on) < last.policy.min_overdue_cents

    if attempt.today <= notice.delivered_on { return true }
    if attempt.entry is :charge(charge) and charge.due_on < notice.delivered_on { return true }
    _ = account.attempt(attempt)
  }

  not account.attempt(last)
}

// Once a payment or a dispute has ended the arrears or a notice, the account never gains a notice
// that was delivered before that day.
pub fn spent_notice_stays_spent(edit account: Account, first: Attempt, later: [Attempt]) -> Bool {
  claim result

  had = account.notices.size
  if first.entry is not :payment(_) | :dispute(_) { return true }
  if not account.attempt(first) { return true }
  if account.notices.size == had and not account.is_paid_up(first.today) { return true }

  kept = account.notices
  for attempt in later {
    invariant account.fresh_start is some(day) and day >= first.today
    invariant every notice in account.notices {
      kept.has(notice) or notice.delivered_on >= first.today
    }

    if attempt.today < first.today { return true }
    _ = account.attempt(attempt)
  }

  account.notices.all(notice => kept.has(notice) or notice.delivered_on >= first.today)
}

// Whatever has happened since a notice was recorded, a tenant is rid of it who pays by its last
// waiting day what is owed of the charges from before its delivery. Newer debt makes no difference,
// and nor does a charge that was posted since, whatever its due date.
pub fn notice_paid_in_time_ends(
  edit account: Account,
  first: Attempt,
  between: [Attempt],
  last: Attempt,
) -> Bool {
  claim result

  posted = account.bills.size
  if first.entry is not :notice(_) or not account.attempt(first) { return true }
  served = account.notices.last() else return false
  for attempt in between { _ = account.attempt(attempt) }

  :payment(payment) = last.entry else return true
  if last.today > served.last_waiting_day() { return true }
  noticed = Account { ..Account(), bills: copy account.bills[..posted], receipts: account.receipts }
  if payment.cents < noticed.overdue(served.delivered_on) { return true }
  account.attempt(last) and not account.notices.has(served)
}

// For as long as a notice stands, it would still have counted when it was recorded if its charges
// had already been disputed and waived as they are now.
pub fn standing_notice_would_have_counted(
  edit account: Account,
  first: Attempt,
  later: [Attempt],
) -> Bool {
  claim result

  :notice(notice) = first.entry else return true
  was = account
  if not account.attempt(first) { return true }

  served = account.notices.last() else return false
  ground = served.ground else return false
  for attempt in later {
    invariant account.notices.get(Int(notice.step)) == some(served)
    invariant left_of(ground, notice.delivered_on, account.objections) >= ground.minimum
    invariant account.margin(ground, notice.delivered_on) >= was.margin(ground, notice.delivered_on)

    spec before = account
    if account.attempt(attempt) {
      proof margin_never_falls(before, account, attempt, ground, notice.delivered_on)
    }

    if account.notices.size <= Int(notice.step) { return true }
  }

  var in_hindsight = Account { ..was, bills: copy account.bills[..was.bills.size] }
  in_hindsight.attempt(first)
}

spec fn Account.holds(self, ground: Ground) -> Bool {
  ground.bill_count <= @bills.size and ground.objection_count <= @objections.size
}

// How far the undisputed part of a notice's charges exceeds what is counted as left of its debt.
spec fn Account.margin(self, ground: Ground, delivered_on: Date) -> Int {
  @bills[..min(ground.bill_count, @bills.size)].sum(bill => {
    if time.days_between(bill.due_on, delivered_on) >= ground.days_overdue {
      bill.cents - bill.disputed
    } else {
      0
    }
  }) - left_of(ground, delivered_on, @objections)
}

// Whatever an entry takes off a notice's charges comes off its debt, and only a dispute takes any.
proof fn margin_never_falls(
  was: Account,
  now: Account,
  attempt: Attempt,
  ground: Ground,
  day: Date,
) {
  require was.holds(ground)
  require was.accepts(attempt.entry, attempt.policy, attempt.today)
  require now.has_bills_after(was, attempt.reference, attempt.entry)
  require now.has_objections_after(was, attempt.entry)
  claim now.holds(ground)
  claim now.margin(ground, day) >= was.margin(ground, day)
  claim if attempt.entry is not :dispute(_) {
    left_of(ground, day, now.objections) >= left_of(ground, day, was.objections)
  }

  count = ground.bill_count
  first = ground.objection_count
  match attempt.entry {
    :charge(_) => prove now.bills[..count] == was.bills[..count]
    :dispute(dispute) => {
      at = was.bill_at(dispute.charge) else return
      prove now.bills[..count]
        == if at < count {
          was.bills[..count].with_item_at(at, now.bills[at])
        } else {
          was.bills[..count]
        }

      prove now.objections[first..]
        == was.objections[first..] + [now.objections[was.objections.size]]
    }
    :ruling(ruling) => {
      at = was.bill_at(ruling.charge) else return
      prove now.bills[..count]
        == if at < count {
          was.bills[..count].with_item_at(at, now.bills[at])
        } else {
          was.bills[..count]
        }

      if was.objections.find_last_where(objection => objection.bill == at) is some(last) {
        prove was.objections[last].due_on == was.bills[at].due_on
        prove now.objections[first..]
          == if last >= first {
            was.objections[first..].with_item_at(last - first, now.objections[last])
          } else {
            was.objections[first..]
          }
      }
    }
    :payment(_) | :bounce(_) | :notice(_) | :withdrawal(_) => {}
  }
}
