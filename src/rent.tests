import ./samples { date }

fn rate(cents: Cents, from: Date) -> Rate { Rate { cents, from } }

// Rent of $100 that began on this day, and has been posted once.
fn begun_on(first_due: Date) -> Rent {
  var rent = Rent(rate(10_000, first_due))
  rent.mark_posted()
  rent
}

fn Rent.coming(self, count: Int) -> List<Charge> {
  List.filled_by(count, i => @of_month(@months_posted + i) else panic("the calendar has ended"))
}

fn Rent.coming_cents(self, count: Int) -> List<Int> { @coming(count).map(rent => Int(rent.cents)) }

fn Rent.coming_dates(self, count: Int) -> Text {
  @coming(count).map(rent => "{rent.due_on}").join(" ")
}

test "rent is due on its day of each month, or the last day of a shorter one" {
  expect Rent(rate(1, date(12, 31))).coming_dates(5)
    == "2027-12-31 2028-01-31 2028-02-29 2028-03-31 2028-04-30"
}

test "no rent comes after the end of the calendar" {
  var rent = begun_on(Date.of(9999, 12, 1) else panic("that is a date"))
  expect rent.next() is none
  expect rent.set(rate(20_000, date(1, 1)), today: date(1, 1)) succeeds
  expect rent.move_due_day(31, today: date(1, 1)) succeeds
}

test "until a rent has been posted, new terms replace the old without notice" {
  var rent = Rent(rate(1_000, date(1, 15)))
  expect rent.set(rate(10_000, date(1, 9)), today: date(1, 10)) fails :backdated_rent
  rent.set(rate(10_000, date(1, 31)), today: date(1, 10))
  expect rent.next() == Charge { cents: 10_000, due_on: date(1, 31) }
}

test "after that new terms keep the due day, and a rate replaces those that would have come later" {
  var rent = begun_on(date(1, 1))
  rent.set(rate(11_000, date(2, 15)), today: date(1, 1))
  rent.set(rate(13_000, date(5, 1)), today: date(1, 1))
  expect rent.coming_cents(5) == [10_000, 11_000, 11_000, 13_000, 13_000]
  rent.set(rate(12_000, date(4, 1)), today: date(1, 1))
  expect rent.coming_cents(5) == [10_000, 11_000, 12_000, 12_000, 12_000]
  expect rent.coming(5).all(it => it.due_on.day == 1)
}

test "a raise needs 30 days' notice of its first rent, whatever its from" {
  from = each(date(1, 3), date(2, 1))
  var rent = begun_on(date(1, 1))
  expect rent.set(rate(10_001, from), today: date(1, 3)) fails :short_notice
  expect rent.set(rate(10_000, from), today: date(1, 3)) succeeds
  expect rent.set(rate(10_001, from), today: date(1, 2)) succeeds
}

test "two rents can be due within 30 days" {
  var rent = begun_on(date(1, 1))
  expect rent.set(rate(10_001, date(2, 2)), today: date(1, 31)) fails :short_notice
  rent.set(rate(5_000, date(3, 1)), today: date(1, 31))
  expect rent.set(rate(6_000, date(2, 1)), today: date(1, 31)) fails :short_notice
}

test "at short notice a raise can be made smaller, but a cut can't be taken back" {
  var rent = begun_on(date(1, 1))
  rent.set(rate(12_000, date(2, 1)), today: date(1, 1))
  rent.set(rate(11_000, date(2, 1)), today: date(1, 31))
  expect rent.set(rate(12_000, date(2, 1)), today: date(1, 31)) fails :short_notice
  expect rent.coming_cents(2) == [11_000, 11_000]
}

test "a moved rent stays in its own month, however often it's moved" {
  var rent = begun_on(date(1, 15))
  rent.move_due_day(31, today: date(1, 15))
  expect rent.coming_dates(3) == "2027-02-28 2027-03-31 2027-04-30"
  rent.move_due_day(1, today: date(1, 15))
  expect rent.coming_dates(3) == "2027-02-01 2027-03-01 2027-04-01"
}

test "the due day is moved only once the rent has begun, and not to a day that has passed" {
  var rent = Rent(rate(10_000, date(1, 20)))
  expect rent.move_due_day(each(20, 25), today: date(1, 19)) fails :rent_not_begun
  rent.mark_posted()
  expect rent.move_due_day(20, today: date(2, 10)) succeeds
  expect rent.move_due_day(9, today: date(2, 10)) fails :backdated_rent
  expect rent == begun_on(date(1, 20))
  rent.move_due_day(10, today: date(2, 10))
  expect rent.coming_dates(1) == "2027-02-10"
}

test "a moved rent has the amount that is set for its new date" {
  (day, cents) = each((9, 10_000), (10, 9_000))
  var rent = begun_on(date(1, 1))
  rent.set(rate(9_000, date(2, 10)), today: date(1, 1))
  rent.move_due_day(day, today: date(1, 31))
  expect rent.coming_cents(2) == [cents, 9_000]
}

test "a move past a raise's from needs 30 days' notice of that rent" {
  set_on = each(date(1, 1), date(1, 16))
  var rent = begun_on(date(1, 1))
  rent.set(rate(12_000, date(2, 10)), today: set_on)
  expect rent.move_due_day(14, today: date(1, 16)) fails :short_notice
  expect rent.move_due_day(9, today: date(1, 16)) succeeds
  rent.move_due_day(15, today: date(1, 16))
  expect rent.next() == Charge { cents: 12_000, due_on: date(2, 15) }

  // It was the move that raised February's rent, so the days are counted from that.
  expect rent.move_due_day(14, today: date(1, 17)) fails :short_notice
}

test "a move can't take a cut back at short notice" {
  var rent = begun_on(date(1, 15))
  rent.set(rate(9_000, date(2, 10)), today: date(1, 15))
  expect rent.move_due_day(9, today: date(1, 20)) fails :short_notice
  expect rent.move_due_day(10, today: date(1, 20)) succeeds
}

test "a raised rent can be brought forward to 30 days after the raise, and no further" {
  today = each(date(1, 20), date(2, 18))
  var rent = begun_on(date(1, 20))
  rent.set(rate(12_000, date(2, 1)), today: date(1, 20))
  expect rent.move_due_day(18, today) fails :short_notice
  rent.move_due_day(19, today)
  expect rent.next() == Charge { cents: 12_000, due_on: date(2, 19) }
}

test "a raise that is made smaller keeps its date, and one that is taken back is no bar" {
  var rent = begun_on(date(1, 20))
  rent.set(rate(12_000, date(2, 1)), today: date(1, 20))
  rent.set(rate(11_000, date(2, 5)), today: date(2, 5))
  expect rent.move_due_day(18, today: date(2, 5)) fails :short_notice
  expect rent.move_due_day(19, today: date(2, 5)) succeeds
  rent.set(rate(10_000, date(2, 5)), today: date(2, 5))
  expect rent.move_due_day(5, today: date(2, 5)) succeeds
}

test "a move is held to the notice of the rent after the next one too" {
  var rent = begun_on(date(1, 31))
  rent.set(rate(12_000, date(3, 1)), today: date(1, 31))
  expect rent.move_due_day(1, today: date(1, 31)) fails :short_notice
  expect rent.move_due_day(2, today: date(1, 31)) succeeds
}

test "a raise is forgotten once its rent has been posted" {
  var rent = begun_on(date(1, 20))
  rent.set(rate(12_000, date(2, 1)), today: date(1, 20))
  rent.mark_posted()
  rent.move_due_day(1, today: date(2, 20))
  expect rent.next() == Charge { cents: 12_000, due_on: date(3, 1) } and rent.raises.is_empty()
}
