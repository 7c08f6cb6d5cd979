// The owner's cases of billing the rent. They keep their real dates, in 2027.
import server/scenarios { move_clock }
import ./samples { date, payment }
import ./scene { conflict, staff, TestRental, with_rental_on }

test "until it has begun the rent can be replaced, and nothing is owed" with scenarios {
  with_rental_on(date(1, 10), (ann, rental) => {
    expect ann.client.get(rental.path).json_at("next_rent") == "null"
    expect rental.set_rent(1_000, date(1, 15)).status() == 200
    reply = rental.set_rent(10_000, date(1, 31))
    expect reply.status() == 200 and reply.int_at("balance_cents") == 0
    expect reply.json_at("next_rent") == `{"cents":10000,"due_on":"2027-01-31"}`
    expect ann.client.get(ann.path).json_at("rentals.0") == reply.body
  })
}

test "rent from today is posted at once, and just once" with scenarios {
  with_rental_on(date(1, 10), (_, rental) => {
    move_clock(11h)  // It's already tomorrow in UTC.
    for _ in 0..2 {
      expect rental.set_rent(10_000, date(1, 10)).int_at("balance_cents") == 10_000
    }

    expect rental.billed() == ["auto/rent/2027-01 10000 2027-01-10"]
    expect conflict(rental.send("auto/rent/2027-01", payment(1))) == "reserved_reference"
    expect conflict(rental.set_rent(9_000, date(1, 9))) == "backdated_rent"
  })
}

test "the rent has a charge's limits, and needs a rental" with scenarios {
  with_rental_on(date(1, 1), (_, rental) => {
    for cents in [0, 1_000_000_001] { expect rental.set_rent(cents, date(1, 1)).status() == 400 }
    expect staff().put("{rental.path}/rent", `{"cents":1}`).status() == 400
    expect rental.set_rent(1_000_000_000, date(1, 1)).status() == 200
    expect TestRental { id: "none", path: "/rentals/none" }.set_rent(1, date(1, 1)).status() == 404
  })
}

test "ending a rental stops its rent" with scenarios {
  with_rental_on(date(1, 1), (_, rental) => {
    expect rental.set_rent(10_000, date(1, 1)).status() == 200
    expect rental.end().json_at("next_rent") == "null"
    move_clock(24h * 31)
    expect rental.end().int_at("balance_cents") == 10_000
    expect conflict(rental.set_rent(10_000, date(1, 1))) == "rental_ended"
  })
}

// Each request comes at midnight, before billing has noticed.
test "setting the rent or ending the rental first posts what is due under the old terms"
    with scenarios {
  is_ending = each(true, false)
  with_rental_on(date(1, 1), (_, rental) => {
    expect rental.set_rent(10_000, date(1, 2)).status() == 200
    move_clock(12h)
    reply = if is_ending { rental.end() } else { rental.set_rent(9_000, date(1, 2)) }
    expect reply.int_at("balance_cents") == 10_000
    expect rental.billed() == ["auto/rent/2027-01 10000 2027-01-02"]
  })
}
