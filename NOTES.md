# Notes

## Rules that must always hold
**Access and locks**

1. My access narrows only after I was given the notice for that step and its waiting days are over.
2. I can always reach a paid-up unit during opening hours, even if another of mine is overdue.
3. When I pay in full, my codes work again at once, and no overlock is fitted that wasn't on already.
   Once a step has begun, no payment short of all that's overdue lifts it.
4. A code never opens more than the way to its tenant's units, and a helper's never more than I lent.
5. The walking list has exactly the units whose lock differs from what it should be.

**Notices**

6. If I pay what a notice was about before its wait is over, that notice never narrows my access,
   whatever older debt comes back. README.md gives the limit for a notice that is recorded late.
7. No step rests on a notice that wouldn't have counted without what has since been disputed or
   waived.

**Rent and late fees**

8. Each month's rent is charged exactly once and draws at most one late fee, however often the
   service stops or starts, or my due day is moved. Once posted, it keeps its due date and its fee day.
9. Once my rent has begun, it never goes up less than 30 days after the change was made.
10. A rent draws no fee if I pay before its fee day, in either of two ways. I can pay all that's due,
    so long as no payment bounces and no dispute is rejected. Or I can pay the rent's amount after its
    posting, whatever else I owe, so long as that doesn't bounce.

**Records**

11. No payment, bounce or charge is counted twice, and none is lost.
12. No other tenant sees my account or my codes, and only staff record money, notices and locks.

## Other rules
### Accounts and entries
- Each rental has its own account, so credit on one unit doesn't pay for another.
- A charge is overdue from the day after it's due. Payments go to the oldest undisputed charges, so
  disputing a charge that was paid frees that money for later ones.
- A dispute holds up only the disputed amount, which isn't overdue until it's ruled on. Debt that a
  bounce or a ruling brings back has its first due date.
- Entries are never edited. Undo a mistaken charge by a dispute and a ruling, a mistaken payment by
  a bounce, and a mistaken notice by a withdrawal. An entry is at most 1,000,000,000 cents.
- A reference has 1 to 100 bytes, and no control character. Neither it nor a part between its slashes
  can be just `.` or `..`.
- Under `auto/`, only an entry that the rental already has can be sent again. Any other gets
  `reserved_reference`, even if that reference is taken.

### Recording a notice
- Notices are recorded in the order of their steps, but may have been delivered in any order. One
  that was withdrawn can be recorded again with its first date.
- A notice may be recorded after its delivery, and its wait runs from the delivery. It's refused if
  it was delivered before the last day on which notices were spent, or on which an entry other than
  a charge found the rental paid up. It's also refused unless the debt that it was about has been at
  least the owner's minimum ever since the day of delivery ended. So debt that a bounce or a ruling
  brings back is ground only for notices delivered from that day on.
- A charge that is posted late can be the ground for a notice from before it was posted, so that old
  accounts can be brought in with their notices. To bring an account in, post all of its charges before
  its payments, or it's found paid up today and its old notices are refused for good.
- A notice goes by the longest days and the highest minimum of all the policies since the start of its
  day of delivery, and keeps those once it's recorded. A policy that was replaced before the facility's
  first entry doesn't count.

### Ending a notice
- All notices end as soon as nothing is overdue. One that a payment or a dispute ends is spent, so no
  bounce or ruling brings it back, and that step needs a new notice and new waiting days.
- Until a notice's step has begun, a payment or a dispute ends that notice and the later ones if it
  leaves less than the notice's minimum of what it was about. Of the charges that were due before its
  delivery, take the least that was unpaid and undisputed at its recording, or earlier since its day of
  delivery ended. Take off the payments since its recording that haven't bounced, and the fall since
  then in each of those charges' undisputed amounts. A charge that was posted after the notice was
  recorded is left out, whatever its due date. The last waiting day is still in time, and so is a day
  on which the step waits for an earlier one.
- After a dispute, each notice is judged again, whether or not its step has begun. Take the debt that
  made it count when it was recorded: the least that had been late enough for it since its day of
  delivery ended. For each charge that was then late enough, paid or not, take off the fall in its
  undisputed amount since the notice was recorded. So what was already in dispute never comes off,
  even if it's rejected and disputed anew. If less than the notice's minimum is left, it ends, with
  the later ones. In this sum, later payments don't come off, and neither a charge that was posted
  later nor one whose undisputed amount has risen adds anything.
- In that sum, a late fee comes off whole if, since the notice was recorded, its rent's undisputed
  amount has fallen from more than that fee to no more. This goes by the fee as billing charged it,
  even if it has been paid or partly waived.

### Rent
- Setting the rent or moving its day first posts what is due under the old terms, so a rent that is due
  today keeps its amount and its day. After a move, two rents can be a day apart, or two months.
- New terms or a move get the first refusal that applies, of `rental_ended`, `rent_not_begun` (for a
  move), `backdated_rent` and `short_notice`.
- A rent is raised if it would be more than was last set for that month. So a cut can't be taken back
  within 30 days of its rent, but a raise that was already set can be made smaller.
- A move gets `short_notice` if it would raise a rent that is then due in fewer than 30 days, or make
  a raised rent due fewer than 30 days after it was raised, whether by new terms or by a move. That
  includes a move past the `from` of a raise that was announced long ago. Staff can try again once that
  rent is posted.
- If billing can't save, as on a full disk, the service still starts and answers, so that the gates
  open. Billing is tried again at least once a minute.

### Late fees
- A rent draws its fee at the first billing that finds its days passed since its posting, and more of
  it unpaid than the fee by both of the sums below. So after a bounce or a ruling, a rent of any age can
  draw its fee, at the next midnight or start. A waived fee isn't charged again.
- The first sum is what is unpaid and undisputed of the rent, if payments go first to the undisputed
  charges that were both posted and due before it.
- The second is its undisputed amount, less the unbounced payments recorded after its posting and
  before its fee day. If two rents are waiting for their fee days at once, a payment counts in this way
  for each.

### Ending a rental
- Ending a rental posts no fee, and no part month is refunded.
- It ends the rental's steps, its overlock and its helpers' access. The account still takes every entry
  but a notice, and its debt doesn't narrow access to other units.

### Codes and keypads
- A code is eight random digits, and is shown only when it's made.
- Replacing a tenant's code leaves their helpers' alone, and replacing their token leaves every code,
  so after a theft those have to be revoked too.
- A tenant may have 50 helpers' codes, counting expired ones until they're taken back, each for up to
  100 rentals. After 1,000 codes in all, only staff can make them another.
- Keypads are asked only about the way in. Exits must open without the service.

### The site and its locks
- The site is open from 06:00 to 22:00 every day, with no extended hours, until the owner says
  otherwise. A window whose `until` isn't after its `from` runs into the next day. There are no
  holidays.
- Points and units are named by up to 40 lower-case letters, digits and dashes. They can be changed
  but not removed. A route has at most 64 points.
- A lock report is recorded even if that lock shouldn't be on. One whose `seen_at` is in the future,
  or before the unit's last report, is refused. A removal is urgent if the unit has a tenant who
  isn't locked out.

### What earlier builds saved
- If staff used one of billing's references before `auto/` was reserved, a charge under it stands for
  that month's rent or fee, whatever its amount. Billing doesn't charge it again, and such a rent
  draws no fee. If it's any other entry, billing adds `/2` to its own reference, or the next number
  that is free.
- A raise that was saved before due days could be moved has no date. If it leaves a rent higher than
  the month before's, it's taken to have been made 30 days before that rent, or on the day that the
  terms are next set or moved, if that is sooner. If that version changed a begun rent with a `from`
  that isn't 30 days past on that day, each unposted rent also counts as raised, from one cent, and is
  dated in the same way.
- A policy that was replaced before the service kept past policies doesn't count for a notice.
