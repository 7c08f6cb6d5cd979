// Runs the server on data folders that earlier builds saved. They are in test/.
import time { Date }
import server/scenarios { start }
import ../entries { Entry }
import ../samples { bounce, charge, date, dispute, payment }
import ../scene {
  bill_nightly_until, conflict, jump_clock_to, next_rent, staff, TestRental, with_server,
}

fn open_on(today: Date, files: [(Str, [u8])], scene: fn()) {
  paths = files.map(((name, _)) => "data/{name}")
  saved = List.filled_by(paths.size, at => (paths[at][..], files[at].1[..]))
  with_server(saved, autostart: false, () => {
    jump_clock_to(today)
    start([])
    scene()
  })
}

// A build from before due days could be moved saved these on 1 March. Each of its two rentals has
// rent of 10,000 from 31 January, posted twice. That day, the second's was raised to 12,000 from
// 10 March.
const before_due_days = embed "../../test/before_due_days/"

fn with_rents_before_due_days(scene: fn(TestRental, TestRental)) {
  open_on(date(3, 1), before_due_days, () => {
    scene(
      TestRental("06666167d3d64827908b66913572b000"),
      TestRental("06666167d418b0e1f6351de375e18764"),
    )
  })
}

test "a rent that an earlier build saved can be moved" with scenarios {
  with_rents_before_due_days((rental, _) => {
    expect next_rent(staff().get(rental.path)) == "10000 2027-03-31"
    expect next_rent(rental.move_due_day(15)) == "10000 2027-03-15"
    expect rental.billed()
      == ["auto/rent/2027-01 10000 2027-01-31", "auto/rent/2027-02 10000 2027-02-28"]
  })
}

test "a raise that an earlier build saved keeps its notice" with scenarios {
  is_made_smaller = each(false, true)
  with_rents_before_due_days((_, raised) => {
    if is_made_smaller { expect raised.set_rent(11_000, date(3, 10)).status() == 200 }
    for day in [9, 10, 30] { expect conflict(raised.move_due_day(day)) == "short_notice" }
    bill_nightly_until(date(4, 9))
    expect next_rent(raised.move_due_day(29))
      == "{if is_made_smaller { 11_000 } else { 12_000 }} 2027-04-29"
  })
}

// The same build saved these on 9 January. Each of its two rentals has rent of 10,000 from that
// day. The first's was then cut to 8,000 from 10 January, and raised to 9,900 from the same day.
const cut_taken_back = embed "../../test/cut_taken_back/"

test "a cut that an earlier build took back keeps its notice" with scenarios {
  open_on(date(1, 9), cut_taken_back, () => {
    raised = TestRental("0664a249e771001c595c5cb97979929d")
    expect conflict(raised.move_due_day(1)) == "short_notice"
    expect next_rent(staff().get(raised.path)) == "9900 2027-02-09"
    expect next_rent(raised.move_due_day(15)) == "9900 2027-02-15"

    unchanged = TestRental("0664a249e78488fb8dde0632b0098829")
    expect next_rent(unchanged.move_due_day(1)) == "10000 2027-02-01"
  })
}

// Three builds saved these in turn on 9 January, and each added a rental: one from before notices
// kept any figures, one from before they kept their demand, and one from after. Each rental was
// charged 10,000 for "november", 10,000 for "december", and 5,000 for "damage", due on 7 January.
// It then paid 10,000 as "check-1", and had its curfew notice that day.
const three_kinds_of_notice = embed "../../test/three_kinds_of_notice/"

// Records the entries on each rental, and expects this many notices on each, oldest build first.
fn expect_notices_after(today: Date, entries: [Entry], counts: [Int]) {
  rentals = [
    TestRental("0664a2de1e1d38a0038c4136b4e7ab14"),
    TestRental("0664a2de1edca03ea66c7082d573eb91"),
    TestRental("0664a2de1fa3d8b711c6cebdb5641547"),
  ]

  open_on(today, three_kinds_of_notice, () => {
    for number, entry in entries {
      for rental in rentals { rental.record("entry-{number}", entry) }
      start([])
    }

    expect rentals.map(rental => rental.standing().0) == counts
  })
}

test "a saved notice is met in time by the rule of the build that recorded it" with scenarios {
  (cents, counts) =
    each((14_000, [1, 1, 1]), (14_001, [1, 1, 0]), (24_000, [1, 1, 0]), (24_001, [1, 0, 0]))
  expect_notices_after(date(1, 12), [bounce("check-1"), payment(cents)], counts)
}

test "a dispute in time meets a saved notice, unless that kept no figures" with scenarios {
  (cents, counts) = each((4_000, [1, 1, 1]), (4_001, [1, 0, 0]))
  expect_notices_after(date(1, 12), [payment(10_000), dispute("damage", cents)], counts)
}

test "a saved notice is judged again by the rule of the build that recorded it" with scenarios {
  (disputes, counts) = each<(List<Entry>, List<Int>)>(
    ([dispute("damage", 5_000), dispute("december", 9_000)], [1, 1, 1]),
    ([dispute("damage", 5_000), dispute("december", 9_999)], [1, 0, 0]),
    ([dispute("damage", 5_000), dispute("december", 10_000)], [0, 0, 0]),
    ([payment(15_000), dispute("november", 1)], [0, 1, 1]),

    // The first entry is the charge below, which was due after the notice's delivery.
    ([payment(15_000), dispute("entry-0", 1)], [1, 1, 1]),
  )

  expect_notices_after(date(1, 13), [charge(10_000, due: date(1, 10))] + disputes, counts)
}
