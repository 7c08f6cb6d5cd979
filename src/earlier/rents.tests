import random
import ../samples { date, days_after, refusal_of }

// The rent is due on the 20th. An earlier build saved this change, and posted January's at
// `posted`.
fn saved_with(change: Rate, posted: Cents, today: Date) -> Rent {
  var rent = Rent { first: rate(10_000, date(1, 20)), changes: [change], months_posted: 1 }
  rent.date_old_raises(today, due_on => if due_on == date(1, 20) { posted } else { none })
  rent
}

test "an undated raise is taken to have been made 30 days before its rent, or today if that's sooner" {
  (today, first_day) = each((date(1, 20), 19), (date(1, 21), 20), (date(2, 10), 20))
  var rent = saved_with(rate(12_000, date(2, 1)), posted: 10_000, today)
  expect rent.move_due_day(first_day - 1, today) fails :short_notice
  for day in [25, first_day] { expect rent.move_due_day(day, today) succeeds }
}

test "an undated change is a raise for 30 days from its from, and then just if the rent has gone up" {
  (cents, posted) = (each(9_000, 10_000, 12_000), each(9_000, 10_000, 12_000))
  today = each(date(1, 25), date(2, 18), date(2, 19))
  var rent = saved_with(rate(cents, date(1, 20)), posted, today)
  if today < date(2, 19) or cents > posted {
    expect rent.move_due_day(if today.month == 1 { 5 } else { 19 }, today) fails :short_notice
  } else {
    expect rent.move_due_day(19, today) succeeds
  }

  expect rent.move_due_day(21, today) succeeds
}

// `known` has the date of every raise. `saved` loses those at the upgrade, before any move is made.
test "after an upgrade, no move is accepted that the true dates of the raises would refuse" (
  seed: u64,
) {
  var rng = random.new(seed), today = date(1, 1 + rng.below(31))
  var known = begun_on(today), saved = begun_on(today), posted = Map.of_pairs([(today, 10_000)])
  upgraded_at = rng.below(12)
  for turn in 0..20 {
    today = days_after(today, rng.below(2) * rng.below(12))
    while known.next() is some(next) and next.due_on <= today {
      posted[next.due_on] = next.cents
      known.mark_posted()
      saved.mark_posted()
    }

    if turn <= upgraded_at {
      saved = Rent { ..known, raises: [], has_undated_raises: true }
    }

    var changed = copy saved
    changed.date_old_raises(today, due_on => Cents.of(try posted.get(due_on)))
    if turn < upgraded_at or rng.below(4) == 0 {
      from = days_after(today, rng.below(2) * rng.below(45))
      terms = rate(2_000 * (1 + rng.below(6)), from)
      if refusal_of(() => changed.set(terms, today)) is not none { continue }
      expect known.set(terms, today) succeeds
    } else {
      day = 1 + rng.below(31)
      if refusal_of(() => changed.move_due_day(day, today)) is not none { continue }
      expect known.move_due_day(day, today) succeeds
    }

    saved = changed
  }
}
