// Repairs a rent that was saved before its raises were dated.
part of rent

// Call this before changing a saved rent. If an earlier build may have raised a rent, this takes it
// to have done so as late as it could have. `posted_cents` gives the amount that was posted for a
// due date, which the terms may no longer show.
pub fn Rent.date_old_raises(edit self, today: Date, posted_cents: fn(Date) -> Cents?) {
  claim identical(self, Rent { ..old self, raises: @raises, has_undated_raises: false })
  claim if not old @has_undated_raises { identical(self, old self) }

  // The earlier build made each change by its `from`, and with 30 days' notice of any raise. So
  // whatever it may have shown for a month in the last 30 days, that notice is on record.
  claim every month: Size, cents: Cents, seen_on: Date {
    if old @has_undated_raises
        and month >= @months_posted
        and 0 <= time.days_between(seen_on, today) < 30
        and (any change in @changes { seen_on <= change.from })
        and not @exceeds(month, cents, seen_on) {
      @honors(month, cents, seen_on)
    }
  }

  if not @has_undated_raises { return }
  @has_undated_raises = false
  if @changes.is_empty() { return }

  // A change leaves no trace of the rates that it replaced, which may have been as low as a cent.
  is_recent = @changes.any(change => is_within_notice(change.from, today))
  var month = @months_posted
  while @of_month(month) is some(rent) and is_within_notice(today, rent.due_on.with_day(1)) {
    invariant every earlier: Size {
      if is_recent and @months_posted <= earlier < month { @counts_as_raised(earlier, today) }
    }

    previous = @of_month(month - 1) else panic("a rent changes only once it has begun")
    old_cents: Cents = if is_recent { 1 } else { posted_cents(previous.due_on) else previous.cents }
    if rent.cents > old_cents {
      latest = rent.due_on.plus_days(-notice_days) else panic("no rent is due in the year 0")
      @raises.push(Raise { month, old_cents, made_on: min(today, latest) })
    }

    month += 1
  }
}

// The month's rent is on record as raised from a cent, either today or 30 days before it's due.
spec fn Rent.counts_as_raised(self, month: Size, today: Date) -> Bool {
  rent = @of_month(month) else return true
  rent.cents == 1 or any raise in @raises {
    raise.month == month
      and raise.old_cents == 1
      and (raise.made_on == today or time.days_between(raise.made_on, rent.due_on) == 30)
  }
}
