// The accounts that earlier builds saved: how they're read, and the rules that their notices keep.
part of account

// --- How a notice's figures are stored ---

// This shape grew in stages. The oldest notices have none of it, and later ones have no `demand`.
// It's kept because a new one would slow every start, until the store next rewrites its log.
pub data SavedFigures {
  cents: Int,
  days_overdue: DaysOverdue,
  minimum: Cents,
  undisputed: List<Int>,
  demand: SavedDemand? = none,
}

pub data SavedDemand { cents: Int, receipt_count: Size }

fn Figures.to_save(self) -> SavedFigures {
  SavedFigures {
    cents: @ground.cents,
    days_overdue: @ground.days_late,
    minimum: @minimum,
    undisputed: @undisputed,
    demand: SavedDemand { cents: @demand.cents, receipt_count: @receipt_count },
  }
}

// Returns none if the build that recorded this notice didn't keep them all.
fn ServedNotice.figures(self) -> Figures? {
  claim (result is not none) == (@saved is some(kept) and kept.demand is not none)

  saved = try @saved
  demand = try saved.demand
  Figures {
    ground: saved.ground(),
    demand: Debt { cents: demand.cents, days_late: 1 },
    minimum: saved.minimum,
    undisputed: saved.undisputed,
    receipt_count: demand.receipt_count,
  }
}

fn SavedFigures.ground(self) -> Debt { Debt { cents: @cents, days_late: @days_overdue } }

// --- The rules for a notice that lacks some of them ---

fn Account.is_ended_by_earlier_rules(
  self,
  notice: ServedNotice,
  relief: Entry,
  today: Date,
) -> Bool {
  claim result == @is_ended_by_earlier_rules_spec(notice, self, relief, today)

  match notice.saved {
    // With no demand, it's met by what is owed now, which includes any debt that has come back.
    some(saved) => {
      is_met = not @has_waited_out(notice.step, today)
        and @owed_of_first_bills(saved.undisputed.size, notice.delivered_on) < saved.minimum
      if is_met { return true }
      relief is :dispute(_)
        and @notice_ground_left(saved.ground(), saved.undisputed, notice.delivered_on)
          < saved.minimum
    }

    // With no figures, it falls only to a dispute that leaves nothing owed from before its
    // delivery.
    none => relief is :dispute(dispute)
      and @bills.first_where(bill => bill.reference == dispute.charge) is some(disputed)
      and disputed.due_on < notice.delivered_on
      and @is_paid_up(notice.delivered_on)
  }
}

// What stands in for a missing demand is all that is now unpaid and undisputed of the charges that
// were posted before the notice was recorded and due before its delivery. With no figures, the
// disputed charge has to have been overdue at the delivery, and nothing that was overdue then be
// owed.
spec fn Account.is_ended_by_earlier_rules_spec(
  self,
  notice: ServedNotice,
  was: Account,
  relief: Entry,
  today: Date,
) -> Bool {
  match notice.saved {
    some(saved) => {
      ground = Debt { cents: saved.cents, days_late: saved.days_overdue }
      owed = @owed_of_first_bills_spec(saved.undisputed.size, notice.delivered_on)
      ground_left = @notice_ground_left_spec(ground, saved.undisputed, notice.delivered_on)
      (owed < saved.minimum and not was.is_wait_over(notice.step, today))
        or (ground_left < saved.minimum and relief is :dispute(_))
    }
    none => relief is :dispute(dispute)
      and was.bill_at(dispute.charge) is some(at)
      and was.bills[at].due_on < notice.delivered_on
      and not @is_in_arrears(notice.delivered_on)
  }
}

// --- An account from before a notice kept each bill's undisputed amount ---

// A dispute of the bill at position `bill`. `cents` is what it holds back while it's open, and
// after its ruling, what was waived.
data Objection { bill: Int, due_on: Date, cents: Int }

// The counts are the account's when the notice was recorded.
data GroundV1 {
  cents: Int,
  days_overdue: DaysOverdue,
  minimum: Cents,
  bill_count: Size,
  objection_count: Size,
}

data ServedNoticeV1 {
  step: Step,
  delivered_on: Date,
  waiting_days: WaitingDays,
  ground: GroundV1? = none,
}

// No row is large enough for more objections than this, and none was for more than its charge.
type AccountV1 {
  bills: List<Bill> = [],
  receipts: List<Receipt> = [],
  notices: List<ServedNoticeV1> = [],
  fresh_start: Date? = none,
  adjustments: List<Adjustment> = [],
  objections: List<Objection> = [],
} where objections.size < (1 << 32) and objections.all(it => 0 <= it.cents <= entries.max_cents)
  claim every at, notice in @notices { Int(notice.step) == at }

pub AccountV1 is store.Row

fn AccountV1.upgraded(self) -> Account {
  Account {
    bills: @bills,
    receipts: @receipts,
    notices: @notices.map(notice => ServedNotice {
      step: notice.step,
      delivered_on: notice.delivered_on,
      waiting_days: notice.waiting_days,
      saved: notice.ground.map(ground => @upgraded_ground(ground)),
    }),
    fresh_start: @fresh_start,
    adjustments: @adjustments,
  }
}

// Adding back what each bill has lost to disputes since the notice leaves as much of its debt as
// the earlier build counted.
fn AccountV1.upgraded_ground(self, ground: GroundV1) -> SavedFigures {
  since = @objections.last_items(max(@objections.size - ground.objection_count, 0))
  var undisputed = List<Int>()
  for at, bill in @bills.first_items(ground.bill_count) {
    lost = since.sum(objection => if objection.bill == at { objection.cents } else { 0 })
    undisputed.push(bill.cents - bill.disputed + lost)
  }

  SavedFigures {
    cents: ground.cents,
    days_overdue: ground.days_overdue,
    minimum: ground.minimum,
    undisputed,
  }
}
