// The two sums that say whether a rent draws its late fee.
part of account

pub fn Account.bill_count(self) -> Size { @bills.size }

// What is unpaid and undisputed of the bill at this position, if payments go first to the bills
// that were both posted and due before it, and then to it.
pub fn Account.fee_rent_unpaid_oldest_first(self, at: Size) -> Int {
  claim result == @fee_rent_unpaid_oldest_first_spec(at)

  bill = @bills[at]
  left_over = max(-@owed_of_first_bills(at, bill.due_on), 0)
  max(bill.cents - bill.disputed - left_over, 0)
}

// The undisputed amount of the bill at this position, less the payments that were recorded after it
// was posted, and before `days` had passed since `day`. No older debt gets any of those.
pub fn Account.fee_rent_unpaid_in_time(self, at: Size, days: Int, day: Date) -> Int {
  claim result == @fee_rent_unpaid_in_time_spec(at, days, day)

  paid = @receipts.sum(receipt => {
    Recorded { on, bill_count } = receipt.recorded else return 0
    if bill_count > at and time.days_between(day, on) < days { receipt.credit() } else { 0 }
  })

  @bills[at].cents - @bills[at].disputed - paid
}
