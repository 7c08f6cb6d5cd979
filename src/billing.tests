// These begin with entries that only an earlier build would have accepted.
import ./entries { Entry }
import ./policy { default_policy }
import ./rent { Rate, Rent }
import ./samples { charge, day, payment }
import ./tenancy { Rental }

// The rental has these entries, and rent of $100 from day 1.
fn with_entries(sent: [(Str, Entry)]) -> State {
  var state = State {}, account = Account()
  for at, (reference, entry) in sent {
    account.post(reference, entry, default_policy, day(0))
    state.journal.put(("r1", at), Posting { reference, entry, by: "sam", at: Moment.epoch() })
  }

  rent = Rent(Rate { cents: 10_000, from: day(1) })
  state.rentals.put("r1", Rental { tenant: "ann", unit: "u2", account, rent })
  state
}

fn billed(state: State) -> List<Text> {
  state.journal.all().values().filter(row => row.by == "billing").map(row => "{row.reference}")
}

fn balance(state: State) -> Int? { state.rentals.get("r1")?.account.balance() }

test "a month that staff charged under billing's reference isn't charged again" {
  var state = with_entries([("auto/rent/2027-03", charge(9_000, due: 1))])
  post_rents(edit state, "r1", day(32), Moment.epoch())
  expect billed(state) == ["auto/rent/2027-04"] and balance(state) == 19_000
}

test "a month is still charged if other entries have its reference" {
  var state = with_entries([("auto/rent/2027-03", payment(1)), ("auto/rent/2027-03/2", payment(1))])
  for _ in 0..2 { post_rents(edit state, "r1", day(1), Moment.epoch()) }
  expect billed(state) == ["auto/rent/2027-03/3"] and balance(state) == 9_998
}
