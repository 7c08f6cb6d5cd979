// Reads the accounts that were saved before a notice kept each bill's undisputed amount.
part of account

// A dispute of the bill at position `bill`. `cents` is what it holds back while it's open, and
// after its ruling, what was waived.
data Objection { bill: Int, due_on: Date, cents: Int }

// The counts are the account's when the notice was recorded.
data GroundV1 {
  cents: Int,
  days_overdue: DaysOverdue,
  minimum: Cents,
  bill_count: Size,
  objection_count: Size,
}

data ServedNoticeV1 {
  step: Step,
  delivered_on: Date,
  waiting_days: WaitingDays,
  ground: GroundV1? = none,
}

// No row is large enough for more objections than this, and none was for more than its charge.
type AccountV1 {
  bills: List<Bill> = [],
  receipts: List<Receipt> = [],
  notices: List<ServedNoticeV1> = [],
  fresh_start: Date? = none,
  adjustments: List<Adjustment> = [],
  objections: List<Objection> = [],
} where objections.size < (1 << 32) and objections.all(it => 0 <= it.cents <= entries.max_cents)
  claim every at, notice in @notices { Int(notice.step) == at }

pub AccountV1 is store.Row

fn AccountV1.upgraded(self) -> Account {
  Account {
    bills: @bills,
    receipts: @receipts,
    notices: @notices.map(notice => ServedNotice {
      step: notice.step,
      delivered_on: notice.delivered_on,
      waiting_days: notice.waiting_days,
      ground: notice.ground.map(ground => @upgraded_ground(ground)),
    }),
    fresh_start: @fresh_start,
    adjustments: @adjustments,
  }
}

// Adding back what each bill has lost to disputes since the notice leaves as much of its debt as
// the earlier build counted.
fn AccountV1.upgraded_ground(self, ground: GroundV1) -> Ground {
  since = @objections.last_items(max(@objections.size - ground.objection_count, 0))
  var undisputed = List<Int>()
  for at, bill in @bills.first_items(ground.bill_count) {
    lost = since.sum(objection => if objection.bill == at { objection.cents } else { 0 })
    undisputed.push(bill.cents - bill.disputed + lost)
  }

  Ground {
    cents: ground.cents,
    days_overdue: ground.days_overdue,
    minimum: ground.minimum,
    undisputed,
  }
}
