import ../samples { bounce, charge, date, dispute, payment, ruling }

// Of March's rent, $10 was waived before the notice, and $50 since. A fee was posted since too.
test "an upgraded notice has as much of its debt left as it had" {
  (cents, steps) = each((3_000, 1), (3_001, 0))
  ground = GroundV1 {
    cents: 9_000,
    days_overdue: 5,
    minimum: 1_000,
    bill_count: 1,
    objection_count: 1,
  }

  var account = AccountV1 {
    bills: [
      Bill { reference: "march", cents: 4_000, due_on: date(3, 1) },
      Bill { reference: "fee", cents: 2_000, due_on: date(3, 1), disputed: 500 },
    ],
    notices: [ServedNoticeV1 { step: :curfew, delivered_on: date(3, 6), waiting_days: 3, ground }],
    objections: [
      Objection { bill: 0, due_on: date(3, 1), cents: 1_000 },
      Objection { bill: 0, due_on: date(3, 1), cents: 5_000 },
      Objection { bill: 1, due_on: date(3, 1), cents: 500 },
    ],
  }.upgraded()

  account.record("dispute-4", dispute("march", cents), on: date(3, 20))
  expect account.steps_on(date(3, 20)) == steps
}

test "a notice that was saved without its demand is met only once older debt is paid too" {
  var account = with_rent_due()
  account.record("february", charge(10_000, due: date(2, 1)))
  account.record("check-1", payment(10_000))
  account.record_notice(:curfew, delivered: date(3, 6))
  account.notices = account.notices.map(served => ServedNotice {
    ..served,
    saved: served.saved.map(saved => SavedFigures { ..saved, demand: none }),
  })

  account.record("return-1", bounce("check-1"), on: date(3, 7))
  account.record("check-2", payment(19_000), on: date(3, 8))
  expect account.notices.size == 1
  account.record("check-3", payment(1), on: date(3, 8))
  expect account.notices.is_empty()
}

test "a notice that an earlier build saved keeps that build's rules" {
  var account = with_all_notices()
  account.notices = account.notices.map(served => ServedNotice { ..served, saved: none })
  account.record("april", charge(10_000, due: date(3, 25)), on: date(3, 25))
  account.record("dispute-1", dispute("march", 9_999), on: date(3, 30))
  account.record("ruling-1", ruling("march", waived: 0), on: date(3, 30))
  account.record("check-1", payment(10_000), on: date(3, 30))
  expect account.steps_on(date(4, 1)) == 3
  account.record("dispute-2", dispute("march", 1), on: date(4, 1))
  expect account.steps_on(date(4, 1)) == 0
}
