// Only an earlier build accepted entries from staff under auto/.
import ../samples { charge, date, payment }

test "a month that staff charged under billing's reference isn't charged again" {
  var state = with_entries([("auto/rent/2027-03", charge(9_000, due: date(3, 1)))])
  post_rents(edit state, "r1", date(4, 1), Moment.epoch())
  expect billed(state) == ["auto/rent/2027-04"] and balance(state) == 19_000
}

test "a month is still charged if other entries have its reference" {
  var state = with_entries([("auto/rent/2027-03", payment(1)), ("auto/rent/2027-03/2", payment(1))])
  for _ in 0..2 { post_rents(edit state, "r1", date(3, 1), Moment.epoch()) }
  expect billed(state) == ["auto/rent/2027-03/3"] and balance(state) == 9_998
}

test "a rent that staff charged draws no fee, and nor does one whose fee they charged" {
  var state = with_entries([
    ("auto/rent/2027-03", charge(10_000, due: date(3, 1))),
    ("auto/late/2027-04", charge(500, due: date(3, 1))),
  ])

  post_rents(edit state, "r1", date(5, 1), Moment.epoch())
  post_fees(edit state, "r1", date(5, 6), Moment.epoch())
  expect billed(state) == ["auto/rent/2027-04", "auto/rent/2027-05", "auto/late/2027-05"]
}

test "a month's posted rent is the charge under its reference" {
  var state = with_entries([("auto/rent/2027-03", charge(9_000, due: date(3, 1)))])
  post_rents(edit state, "r1", date(4, 1), Moment.epoch())
  expect posted_rent(state, "r1", date(3, 15)) == 9_000
    and posted_rent(state, "r1", date(4, 1)) == 10_000
  expect posted_rent(state, "r1", date(5, 1)) is none
}
