# Reviews

## 2027-01-09, at 1914a9a
**No bug found.**

### What I tried
- **On the built program:** odd JSON, dates, references and cursors; a stranger, a keypad and another
  tenant on each route that isn't theirs; repeats, with and without an `idempotency-key`; 16 callers
  racing to pay, bounce, move in, set the rent, move its day and make codes; and the README's example.
- **Its data:** six kills during 4,500 payments, which lost none that was answered; a second copy on
  the same folder; files cut short or missing; a linked folder, and one replaced while in use; and
  150 generated accounts from each of three earlier builds, which read the same afterward.
- **With a simulated clock:** moves and raises around a leap day and at exactly 30 days, both changes
  of daylight saving time, and payment in full on a day that a new rent is due.
- **Size:** with 3,000 units and five years of entries, each call that was timed took 25 ms or less,
  and a start under a second.

### For the owner to decide
README.md and NOTES.md allow each of these, or don't say, but it could hurt someone. I saw each happen.
Where there is a fee, it's $20 after 5 days, on rent of $100 from 1 January.

1. **One late rent can draw a fee every month.** She pays January's rent on the 10th, but not its fee,
   and is also charged one cent. She pays each later rent on the day it's due. Each still draws a fee,
   since her money goes to the old debt first, so by June she has six. Should a rent that is paid on
   time draw one?
2. **A payment counts from when staff record it, and can't be given a date.** The service is down from
   4 to 7 January, and she pays on the 5th. The fee is posted as it starts, before staff can record
   her payment. Should a payment carry the day it was received?
3. **The fee on a waived rent keeps its notices alive.** All three notices are delivered on 26 January,
   and on the 28th all of January's rent is waived. They stand on its fee alone, and on 6 February,
   with February's rent five days late, the unit is listed for a padlock. Staff have to dispute the fee
   too. Should it go with its rent?
4. **A cut that was taken back under an earlier build loses its 30 days' notice.** On 9 January that
   build posts rent of $100, cuts the next to $80, and then raises it to $99. After the upgrade, a
   move to day 1 gets 200, so $99 is due 23 days after the raise. Done all in this build, the move
   gets `short_notice`. This can happen only in the first weeks after upgrading.
5. **A first `from` can bill a month twice, or raise the rent with no notice.** January's $100 was
   posted by hand. First terms of $150 from 9 January get 200, and $250 is owed, with no warning.
6. **A clock that runs ahead bills for good.** With the clock a year ahead for three seconds, twelve
   more rents were posted. They stayed after it was put right, and after she moved out in February.
   Each has to be disputed and waived.
7. **A withdrawn notice or a settled dispute that is sent again under its old reference gets 200, and
   does nothing.** Only a bounced payment gets a 409. Staff may think that the dispute is open again.
8. **A data file that is cut short after a crash loses entries, and the service still starts.** With
   half of the file gone, 24 of 40 payments were missing, and the log said only that an incomplete
   line was removed. After a clean stop, the same damage keeps it from starting.

These are still as the owner settled them: backdated entries narrow access at once, a bad check buys
another round of notices, one cent keeps a step that has begun, and guesses at codes aren't slowed
(2,200 a second on one connection).

The open question in NOTES.md is still open. On 20 February, with a raise from 10 March that was
announced on 1 January, a move to the 15th is refused.
