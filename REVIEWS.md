# Reviews
The owner has since ruled on all of this. Items 1, 3 and 4 of the first review are fixed, and so are
item 1 of the second and the ignored body in its item 2. The question about moving a due day is settled
as the program had it. The rest stay, and README.md lists them as limits.

## 2027-01-09, at 1914a9a
**No bug found.**

### What I tried
- **On the built program:** odd JSON, dates, references and cursors; a stranger, a keypad and another
  tenant on each route that isn't theirs; repeats, with and without an `idempotency-key`; 16 callers
  racing to pay, bounce, move in, set the rent, move its day and make codes; and the README's example.
- **Its data:** six kills during 4,500 payments, which lost none that was answered; a second copy on
  the same folder; files cut short or missing; a linked folder, and one replaced while in use; and
  150 generated accounts from each of three earlier builds, which read the same afterward.
- **With a simulated clock:** moves and raises around a leap day and at exactly 30 days, both changes
  of daylight saving time, and payment in full on a day that a new rent is due.
- **Size:** with 3,000 units and five years of entries, each call that was timed took 25 ms or less,
  and a start under a second.

### For the owner to decide
README.md and NOTES.md allow each of these, or don't say, but it could hurt someone. I saw each happen.
Where there is a fee, it's $20 after 5 days, on rent of $100 from 1 January.

1. **One late rent can draw a fee every month.** She pays January's rent on the 10th, but not its fee,
   and is also charged one cent. She pays each later rent on the day it's due. Each still draws a fee,
   since her money goes to the old debt first, so by June she has six. Should a rent that is paid on
   time draw one?
2. **A payment counts from when staff record it, and can't be given a date.** The service is down from
   4 to 7 January, and she pays on the 5th. The fee is posted as it starts, before staff can record
   her payment. Should a payment carry the day it was received?
3. **The fee on a waived rent keeps its notices alive.** All three notices are delivered on 26 January,
   and on the 28th all of January's rent is waived. They stand on its fee alone, and on 6 February,
   with February's rent five days late, the unit is listed for a padlock. Staff have to dispute the fee
   too. Should it go with its rent?
4. **A cut that was taken back under an earlier build loses its 30 days' notice.** On 9 January that
   build posts rent of $100, cuts the next to $80, and then raises it to $99. After the upgrade, a
   move to day 1 gets 200, so $99 is due 23 days after the raise. Done all in this build, the move
   gets `short_notice`. This can happen only in the first weeks after upgrading.
5. **A first `from` can bill a month twice, or raise the rent with no notice.** January's $100 was
   posted by hand. First terms of $150 from 9 January get 200, and $250 is owed, with no warning.
6. **A clock that runs ahead bills for good.** With the clock a year ahead for three seconds, twelve
   more rents were posted. They stayed after it was put right, and after she moved out in February.
   Each has to be disputed and waived.
7. **A withdrawn notice or a settled dispute that is sent again under its old reference gets 200, and
   does nothing.** Only a bounced payment gets a 409. Staff may think that the dispute is open again.
8. **A data file that is cut short after a crash loses entries, and the service still starts.** With
   half of the file gone, 24 of 40 payments were missing, and the log said only that an incomplete
   line was removed. After a clean stop, the same damage keeps it from starting.

These are still as the owner settled them: backdated entries narrow access at once, a bad check buys
another round of notices, one cent keeps a step that has begun, and guesses at codes aren't slowed
(2,200 a second on one connection).

The open question in NOTES.md is still open. On 20 February, with a raise from 10 March that was
announced on 1 January, a move to the 15th is refused.

## 2027-01-09, a second review, at 7ef3120
**No bug found.** I looked where the review above didn't. Item 1 below comes closest to one.

### What I tried
All of it was on the built program. A tracer moved its clock and made its disk calls fail.
- **A full or failing disk:** full while running, after a stop and after a kill, a failed sync, and a
  log that can't be written. The gates still opened, no payment that was answered was lost, and billing
  caught up once there was room.
- **Midnight:** the clock running through it in five zones, and catching up on nine years of rent for
  1,000 rentals, which took under two seconds.
- **Two and a half years of 40 rentals,** with random moves, new rents, payments, bounces, notices and
  about 900 kills, some while starting. No month was skipped or repeated, no fee or raise came early,
  and each day the doors and the walking list agreed with the notices.
- **Upgrades** of 600 rentals from each of four earlier builds: 48 kills in or around the first start,
  a full disk, and an `idempotency-key` from before. Nothing was lost. With no room at all, two of them
  wouldn't start until there was some, and said so. 78 copies of a folder in use each opened complete.
- **One large caller:** a tenant with 3,000 rentals, an account with 8,000 entries, a flood of reads
  during a keypad's check, and 100,000 idempotency keys in 64 MB of memory.
- **Odd values across a restart:** bad UTF-8, references that look like paths, the years 0 and 9999,
  the ends of `walk_order`'s range, and misspelled fields.

### For the owner to decide
I saw each of these happen. Rent is $100 from 1 January, and any fee is $20 after 5 days.

1. **She pays the sum that the notices were about, in time, and is overlocked anyway.** There is no
   fee, and January's rent is all in dispute. On 21 February the three notices are delivered, for
   February's $100. The dispute is rejected on the 22nd, and she pays $100 on the 23rd. She is locked
   out on the 27th and listed for a padlock on 4 March, though no notice was about January's rent. The
   same happens if January's check bounces on the 22nd. Her money goes to the oldest charge, and your
   rule for meeting a notice counts every charge that was due before it, so I don't call this a bug.
   But rule 8 in NOTES.md and the top of README.md promise otherwise, as a tenant would read them.
   Should debt that comes back after a notice be left out of it? If not, rule 8 needs the exception
   that rule 12 has.
2. **Ending a rental can't be undone, and strands its credit.** She has paid through June. On 10 January
   staff send `POST /rentals/:rental/end` with `{"on":"2027-06-30"}`. The body is ignored, they get
   200, and her code stops at once. Moved in again, she draws a fee on 6 February and is due a notice,
   while $500 sits on the ended rental. No entry refunds or moves a credit. Should an end with a body
   be refused, as other unknown fields are, and should there be an entry for a refund?
3. **A payment that is recorded on the wrong rental lifts its steps for good.** A unit is under all
   three steps, and another tenant's $120 is put on it and bounced at once, as NOTES.md says to. The
   debt is back, but the notices are gone, and each has to be delivered and waited out again.
4. **A wrong clock does lasting harm that NOTES.md doesn't list.** A payment in full that is recorded
   while the clock is a year ahead blocks that rental's notices until that date. Four months overdue,
   it's missing from `/notices-due`, and a notice gets `spent_notice`. While the clock is a year behind,
   an overlocked tenant's code opens, her padlock is listed for urgent removal, and posting a charge
   ends her notices for good.
5. **A slip in the owner's settings outlasts its correction.** A curfew wait of 300 days, put right at
   once, still applies to a notice delivered that day, and holds up the later steps too. A fee of $90
   that is then set to 0 is still drawn by the rent that was posted meanwhile, while `GET /late-fee`
   tells the tenant 0. No route shows the fee that a rent will draw.
6. **On a full disk, payment in full doesn't restore her code.** Once the store's reserve is used up,
   the payment gets 507 and she stays locked out. Replacing a stolen code or taking back a helper's
   gets 507 too, and no rent is posted. `/healthz` says `ok` throughout.

The time zone rules are built into the program, so a change in the law needs a new build. README.md
doesn't say so. The open question in NOTES.md is still open.
