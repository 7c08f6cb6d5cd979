// A plain model of one rental's account. It follows README.md and NOTES.md, and calls nothing of
// the server's.
import random
import time { Date }
import ./account { Account }
import ./entries { Entry }
import ./policy { Policy, Step, StepRule }
import ./samples { bounce, charge, date, days_after, dispute, notice, payment, ruling, withdrawal }

// The model counts days, so that it shares no date arithmetic with the server. Its day 1 is the one
// on which a scene begins.
pub fn date_of(day: Int) -> Date { days_after(date(3, 1), day - 1) }

// Every rent is $100, and other amounts are halves or wholes, so that they often meet exactly.
const rent = 10_000
const fee = 5_000

pub table Terms | min_overdue: Int | days_overdue: [Int; 3] | waiting_days: [Int; 3] {
  usual         | 6_000            | [1, 2, 4]              | [1, 3, 0]
  harsh         | 1                | [1, 1, 1]              | [0, 0, 0]
  mild          | 10_000           | [3, 2, 5]              | [4, 1, 2]
}

pub fn Terms.policy(self) -> Policy {
  rules = List.filled_by(3, i => StepRule {
    days_overdue: @days_overdue[i],
    waiting_days: @waiting_days[i],
  })

  Policy {
    min_overdue_cents: @min_overdue,
    curfew: rules[0],
    lockout: rules[1],
    overlock: rules[2],
  }
}

fn greatest(held: [Terms], figure: fn(Terms) -> Int) -> Int {
  held.map(terms => figure(terms)).max() else panic("there are always some terms")
}

// Terms that the owner has replaced, and the day on which they did.
pub data FormerTerms { terms: Terms, until: Int }

// A late fee has the reference of its rent.
data Due { reference: Text, on: Int, cents: Int = rent, disputed: Int = 0, fee_on: Text? = none }

data Paid { reference: Text, cents: Int }
data Money { dues: List<Due> = [], payments: List<Paid> = [] }

// Hands the money out to the charges one by one, from the oldest.
fn Money.unpaid(self, due_before: Int) -> Int {
  var money = @payments.sum(paid => paid.cents), unpaid = 0
  for due in @dues.sorted_by(due => due.on) {
    covered = min(money, due.cents - due.disputed)
    money -= covered
    if due.on < due_before { unpaid += due.cents - due.disputed - covered }
  }

  unpaid
}

fn Money.undisputed(self, reference: Str) -> Int {
  due = @dues.first_where(it => it.reference == reference) else panic("charges stay")
  due.cents - due.disputed
}

// The money as it stood just before an entry that was made on the day `until`.
data Past { until: Int, money: Money }

// Some of an account's charges, each with its undisputed amount when a notice was recorded, and the
// least that had been unpaid of them since its delivery.
data Debt { cents: Int, bases: List<Basis> }
data Basis { reference: Text, undisputed: Int }

// `since` has the money as it has stood since the delivery, and ends with the present.
fn Debt.new(since: [Money], due_before: Int) -> Debt {
  now = since.last() else panic("there is today's")
  Debt {
    cents: since.map(money => money.unpaid(due_before)).min() else panic("there is today's"),
    bases: now.dues
      .filter(due => due.on < due_before)
      .map(due => Basis { reference: due.reference, undisputed: due.cents - due.disputed }),
  }
}

fn Debt.left(self, money: Money) -> Int {
  falls = @bases.map(basis => basis.undisputed - money.undisputed(basis.reference))
  @cents - falls.filter(fall => fall > 0).sum()
}

// `late` is what made the notice count, and `overdue` all that it was about. `earlier` has the
// payments from before it was recorded.
data Served { begins: Int, minimum: Int, late: Debt, overdue: Debt, earlier: List<Paid> }

fn Served.is_met(self, money: Money) -> Bool {
  paid = money.payments.filter(it => not @earlier.has(it)).sum(it => it.cents)
  @overdue.left(money) - paid < @minimum
}

fn Served.is_baseless(self, take money: Money) -> Bool {
  fallen = @late.bases.filter(it => it.undisputed > fee and money.undisputed(it.reference) <= fee)
  for edit due in money.dues {
    if fallen.any(it => due.fee_on == it.reference) { due.disputed = due.cents }
  }

  @late.left(money) < @minimum
}

pub type Book {
  money: Money = Money {},
  past: List<Past> = [],
  notices: List<Served> = [],
  spent_before: Int = -1_000,
}

pub fn Book.new() -> Book { Book {} }

pub fn Book.overdue(self, today: Int) -> Int { @money.unpaid(today) }

pub fn Book.is_credited(self, reference: Str) -> Bool {
  @money.payments.any(paid => paid.reference == reference)
}

pub fn Book.notice_count(self) -> Int { @notices.size }

// How many steps are in force.
pub fn Book.steps(self, today: Int) -> Int {
  @notices.find_where(served => today < served.begins) else @notices.size
}

pub type DaysAgo = Int where 0 <= it <= 6

pub table Share | halves: Int {
  nothing       | 0
  half          | 1
  whole         | 2
}

pub type Which = oldest | newest

pub type Event =
  | bill(DaysAgo)
  | pay_part
  | pay_in_full
  | bounce(Which)
  | dispute(Which, Share)
  | waive(Share)
  | deliver(DaysAgo)
  | withdraw(Step)

// Returns the entry that the event amounts to, if any, and whether it should be accepted.
pub fn Book.play(
  edit self,
  event: Event,
  reference: Str,
  terms: Terms,
  today: Int,
  former: [FormerTerms] = [],
) -> (Entry, Bool)? {
  was_paid_up = @overdue(today) == 0
  @past.push(Past { until: today, money: @money })
  (entry, is_accepted) = try @apply(event, reference, terms, today, former)
  if entry is :payment(_) | :dispute(_) {
    waiting = @steps(today)
    if @notices[waiting..].find_where(it => it.is_met(@money)) is some(at) {
      @spend_from(waiting + at, today)
    }
  }

  if is_accepted and event is not :bill(_) and (was_paid_up or @overdue(today) == 0) {
    @spend_from(0, today)
  }

  (entry, is_accepted)
}

fn Book.add(edit self, due: Due) {
  @money.dues.push(due)
  for edit past in @past { past.money.dues.push(due) }
}

// Adds a late fee if the last charge is a rent, and returns it with that rent's position. It isn't
// an event, since staff can't send one.
fn Book.add_fee(edit self, reference: Str) -> (Entry, Size)? {
  last = copy try @money.dues.last()
  if last.fee_on is not none { return none }
  at = @money.dues.size - 1
  @add(Due { reference, on: last.on + 1, cents: fee, fee_on: last.reference })
  (charge(fee, due: date_of(last.on + 1)), at)
}

fn Book.spend_from(edit self, first: Int, today: Int) {
  @notices.truncate(first)
  @spent_before = today
}

fn Book.apply(
  edit self,
  event: Event,
  reference: Str,
  terms: Terms,
  today: Int,
  former: [FormerTerms],
) -> (Entry, Bool)? {
  match event {
    :bill(ago) => {
      due = Due { reference, on: today - ago }
      @add(due)
      (charge(rent, due: date_of(due.on)), true)
    }
    :pay_part | :pay_in_full => {
      cents = if event is :pay_part { rent / 2 } else { @overdue(today) }
      if cents == 0 { return none }
      @money.payments.push(Paid { reference, cents })
      (payment(cents), true)
    }
    :bounce(which) => {
      if @money.payments.is_empty() { return none }
      at = if which is :oldest { 0 } else { @money.payments.size - 1 }
      (bounce(@money.payments.remove(at).reference), true)
    }
    :dispute(which, share) => (try @contest(which, share, today), true)
    :waive(share) => {
      edit due = @money.dues.first_where(due => due.disputed > 0) else return none
      waived = due.disputed * share.halves / 2
      due.cents -= waived
      due.disputed = 0
      (ruling(due.reference, waived), true)
    }
    :deliver(ago) => {
      (step, delivered) = (try Step.all.get(@notices.size), today - ago)
      since = @past.filter(past => past.until > delivered).map(past => past.money) + [@money]

      // The notice has to satisfy all the terms that there have been since the day it came.
      held = former.filter(it => it.until >= delivered).map(it => it.terms) + [terms]
      due_before = delivered - greatest(held, it => it.days_overdue[Int(step)]) + 1
      minimum = greatest(held, it => it.min_overdue)
      (late, overdue) = (Debt(since, due_before), Debt(since, due_before: delivered))
      counts = delivered >= @spent_before and late.cents >= minimum
      begins = delivered + greatest(held, it => it.waiting_days[Int(step)]) + 1
      if counts {
        @notices.push(Served { begins, minimum, late, overdue, earlier: @money.payments })
      }

      (notice(step, date_of(delivered)), counts)
    }
    :withdraw(step) => {
      is_served = Int(step) < @notices.size
      @notices.truncate(Int(step))
      (withdrawal(step), is_served)
    }
  }
}

fn Book.contest(edit self, which: Which, share: Share, today: Int) -> Entry? {
  at = try match which {
    :oldest => @money.dues.find_where(due => due.disputed == 0 and due.cents > 0)
    :newest => @money.dues.find_last_where(due => due.disputed == 0 and due.cents > 0)
  }

  due = @money.dues[at]
  cents = due.cents * share.halves / 2
  if cents == 0 { return none }
  @money.dues[at].disputed = cents
  if @notices.find_where(it => it.is_baseless(@money)) is some(first) { @spend_from(first, today) }

  dispute(due.reference, cents)
}

// Generated lists are mostly short, so long histories are drawn by this. It favors notices, since
// most of those are refused.
pub fn draw_event(edit rng: random.Rng) -> Event {
  (which, share) = (Which.all[rng.below(2)], Share.all[rng.below(3)])
  match rng.below(18) {
    0..=1 => :bill(rng.below(7))
    2..=3 => :pay_part
    4 => :pay_in_full
    5..=7 => :bounce(which)
    8..=9 => :dispute(which, share)
    10..=11 => :waive(share)
    12 => :withdraw(Step.all[rng.below(3)])
    else => :deliver(rng.below(7))
  }
}

test "an account agrees with a plain model" (seed: u64) {
  var rng = random.new(seed)
  for _ in 0..20 {
    var account = Account(), book = Book(), terms = Terms.usual, today = 1
    for number in 0..40 {
      today += rng.below(2)
      if rng.below(8) == 0 { terms = Terms.all[rng.below(3)] }
      reference = "entry-{number}"
      if rng.below(4) == 0 and book.add_fee("fee-{number}") is some((late_fee, drawn_by)) {
        account.post("fee-{number}", late_fee, terms.policy(), date_of(today), drawn_by)
      }

      (entry, is_accepted) = book.play(draw_event(edit rng), reference, terms, today) else continue
      if is_accepted {
        expect account.post(reference, entry, terms.policy(), date_of(today)) succeeds
      } else {
        expect account.post(reference, entry, terms.policy(), date_of(today)) fails _
      }

      expect account.notices.size == book.notice_count()
      for later in today..today + 6 {
        expect account.overdue(date_of(later)) == book.overdue(later)
        expect Step.all.count(step => account.is_under(step, date_of(later))) == book.steps(later)
      }
    }
  }
}
