# Storage Gate and Overlocks

This is an HTTP service for one self-storage facility. It keeps an account for each rented unit, and
bills its rent and late fees. It tells the keypads which codes open which gates, doors and elevator
floors, and it narrows a tenant's access as notices about unpaid rent run out. The last step is an
overlock, which is a second padlock on the unit, so it also gives staff a walking list of padlocks to
add or remove.

It sends no notice and moves no money. Staff record those, and every charge other than the rent and its
late fee.

## Try it
This takes a unit from move-in to an overlock and back. Run it in `bash`, at the top of the project. It
needs `curl` and `openssl`, and port 8080 free. Each `#>` line is the reply to the command above it,
with `…` for what is left out.

```sh
# Build the service, start it on an empty folder, and wait until it's ready.
stet build
export TIME_ZONE=America/Chicago
OWNER=$(openssl rand -hex 16) STAFF=$(openssl rand -hex 16) KEYPAD=$(openssl rand -hex 16)
trial=$(mktemp -d)
OWNER_TOKENS=olga:$OWNER STAFF_TOKENS=sam:$STAFF KEYPAD_TOKENS=panel:$KEYPAD DATA=$trial/data \
  tmp/main > "$trial/log" 2>&1 &
curl -s --retry 5 --retry-connrefused -o /dev/null 127.0.0.1:8080/healthz

# `call` prints the reply, `send` prints only a refusal, and `field` picks a text out of a reply.
call() { curl -s -X "$2" "127.0.0.1:8080$3" -H "Authorization: Bearer $1" --json "${4-}"; echo; }
send() { call "$@" | sed -n '/"error"/p'; }
field() { sed "s/.*\"$1\":\"\([^\"]*\)\".*/\1/"; }

# The owner describes a site with one gate and one unit, which is open at all hours.
send $OWNER PUT /points/front '{"kind":"gate"}'
send $OWNER PUT /units/a1 '{"route":["front"],"walk_order":1}'
week='["mon","tue","wed","thu","fri","sat","sun"]'
send $OWNER PUT /hours '{"opening":[{"days":'"$week"',"from":"00:00","until":"00:00"}]}'

# Ann moves in at $95 a month from today. Her first rent is billed at once, and her code opens the gate.
ann=$(call $STAFF POST /tenants '{"name":"Ann"}')
code='{"pin":"'$(echo "$ann" | field pin)'"}'
lease='{"tenant":"'$(echo "$ann" | field id)'","unit":"a1"}'
rental=/rentals/$(call $STAFF POST /rentals "$lease" | field id)
call $STAFF PUT $rental/rent '{"cents":9500,"from":"'$(TZ=$TIME_ZONE date +%F)'"}'
#> {…"balance_cents":9500,…"steps":[],"next_rent":{"cents":9500,"due_on":"…"}}
call $KEYPAD POST /points/front/check "$code"
#> {"opens":true}

# So that nobody has to wait a month, staff bring in an old debt, whose notices ran out long ago.
send $STAFF PUT $rental/entries/old-rent '{"type":"charge","cents":9500,"due_on":"2026-01-01"}'
for step in curfew lockout overlock; do
  send $STAFF PUT $rental/entries/$step '{"type":"notice","step":"'$step'","delivered_on":"2026-02-01"}'
done
call $KEYPAD POST /points/front/check "$code"
#> {"opens":false}
call $STAFF GET /walking-list
#> {"stops":[{"unit":"a1","action":"add","is_urgent":false}]}
send $STAFF PUT /units/a1/overlock '{"is_fitted":true}'

# She pays in full. Her code works at once, and the padlock has to come off.
call $STAFF PUT $rental/entries/check-1042 '{"type":"payment","cents":19000}'
#> {…"balance_cents":0,…"notices":[],"steps":[],…}
call $KEYPAD POST /points/front/check "$code"
#> {"opens":true}
call $STAFF GET /walking-list
#> {"stops":[{"unit":"a1","action":"remove","is_urgent":true}]}

kill $!
```

## Running it
`TIME_ZONE` is the facility's, and is required. Each `_TOKENS` setting is a list of `name:token`,
separated by commas. The service listens on `HOST` and `PORT` (127.0.0.1:8080), and keeps its data in
`DATA` (./data). `GET /healthz` answers once it's ready.

Before you upgrade, back up the data, since an earlier build may refuse it afterward. Leave some room on
the disk too, since the first start may need it. The last of the [limits](#limits) are about what
earlier builds saved.

## Notices and steps
Access narrows in three steps. Each needs its own delivered notice, and begins at the midnight after
that notice's waiting days, once the earlier steps have begun. Paying all that is overdue on a unit
ends its steps at once. Until a notice's step has begun, paying what that notice was about ends it,
even if older debt has come back since. Disputing the debt that made a notice count ends it at any
time, and a late fee comes off that debt once its rent has been disputed down to the fee or less.

| Step | What it does | Default: notice from | Default: waiting days |
|-|-|-|-|
| `curfew` | All of the tenant's codes lose the extended hours | 5 days overdue | 3 |
| `lockout` | They no longer open what leads only to this unit | 10 days overdue | 5 |
| `overlock` | The unit goes on the walking list for a padlock | 20 days overdue | 10 |

The defaults aren't taken from any law, so set the policy before you record any entry. After that, a
harsher policy applies only to notices that are delivered from the next day on. NOTES.md has the
finer rules.

## Billing
Once staff have set a rental's rent, it's due on `from`, and then on that day of each month, or the
last day of a shorter one. Until a rent has been posted, setting it again replaces the terms. After
that a call keeps the due day, and sets the amount of each unposted rent that is due on or after
its `from`. It gets 409 `short_notice` if it would raise a rent that is due in fewer than 30 days,
`backdated_rent` if `from` has passed, and `rental_ended` if the rental has. If staff have already
posted this month's rent by hand, begin with next month's.

Once a rent has been posted, staff can move the due day. Each unposted rent is then due on that day of
its own month, at the amount that is set for that date, and nothing is prorated. A move gets 409
`rental_ended`, `rent_not_begun`, `backdated_rent` if it would put the next rent before today, or
`short_notice` if it would leave a rent with fewer than 30 days' notice of a raise.

There is no late fee until the owner sets one. Each rent keeps the fee that was in force when it was
posted. It draws that fee once, if more than the fee is unpaid and undisputed when its days have
passed since the posting, or at a later billing. For this, what is paid between the rent's posting and
its fee day goes to that rent, whatever else is owed. A fee is due on the day it's posted.

Billing runs when the service starts, before it answers anyone, and just after each midnight. It
posts the rents that have fallen due, oldest first, and then the fees. They are ordinary charges by
`billing`, under references such as `auto/rent/2027-01` and `auto/late/2027-01`, after the rent's
month. Setting the rent, moving its due day or ending a rental also posts the rent that is due by that
day.

## Routes
Callers send `Authorization: Bearer TOKEN`. Staff may also do what a keypad or any tenant may, and
the owner what staff may. A tenant reaches only their own records. A refusal looks like
`{"error":"unit_taken","message":"…"}`. Lists marked * come in pages: pass `?limit=`, and `?from=`
with the last page's `next`.

| Who | Route | Body, or what it gives |
|-|-|-|
| owner | `PUT /points/:point` | `kind`: `gate`, `door` or `floor` |
| owner | `PUT /units/:unit` | `route`: every point on the way to it, and `walk_order` |
| owner | `PUT /policy` | `min_overdue_cents`, and for each step `{"days_overdue":5,"waiting_days":3}` |
| owner | `PUT /late-fee` | `cents`, which is 0 for no fee, and `days_overdue` |
| owner | `PUT /hours` | `opening` and `extended`: lists of `{"days":["mon"],"from":"06:00","until":"22:00"}` |
| staff | `GET /points`\*, `/units`\*, `/tenants`\* | |
| staff | `POST /tenants` | `name`. Gives the tenant's `token` and `pin`, this once |
| staff | `POST /tenants/:tenant/token` | Replaces the token |
| staff | `POST /rentals` | `tenant`, `unit` |
| staff | `PUT /rentals/:rental/rent` | `cents`, `from` |
| staff | `PUT /rentals/:rental/due-day` | `day`, from 1 to 31 |
| staff | `POST /rentals/:rental/end` | Ends it today, for good |
| staff | `PUT /rentals/:rental/entries/:reference` | An entry (below) |
| staff | `GET /notices-due` | The notices that would count if delivered today |
| staff | `GET /walking-list` | The locks to `add` or `remove`, in walking order |
| staff | `GET /units/:unit/overlock` | What to do at this door now. Ask just before fitting a lock |
| staff | `PUT /units/:unit/overlock` | `is_fitted`, and `seen_at` if it's reported later |
| keypad | `POST /points/:point/check` | `pin`. Gives `{"opens":true}` or `false` |
| tenant | `GET /policy`, `/late-fee`, `/hours` | |
| tenant | `GET /tenants/:tenant`, `/rentals/:rental` | Balances, notices, the steps in force and `next_rent` |
| tenant | `GET /rentals/:rental/entries`\* | The journal |
| tenant | `GET /tenants/:tenant/codes` | The gates, doors and floors that each code opens |
| tenant | `POST /tenants/:tenant/code` | Replaces their own code, and gives its `pin` |
| tenant | `POST /tenants/:tenant/helpers` | `helper`, `rentals` and an optional `last_day`. Gives a `pin` |
| tenant | `DELETE /tenants/:tenant/helpers/:code` | |

Ending a rental, replacing a token or a code, and taking back a helper's code act at once, and take no
input. Each gets 400 and changes nothing if it's sent with a query, or a body other than `{}`.

The sender chooses an entry's reference, such as an invoice's number, and percent-encodes it in the
path, so `INV/14` is `INV%2F14`. Sending the same entry again gets 200 and changes nothing, and
sending another under that reference gets 409 `reference_taken`. But a payment that has bounced gets
409 `payment_bounced`, so a check that clears the second time needs a new reference. A new entry under
`auto/` gets 409 `reserved_reference`.

| An entry's `type` | Its other fields |
|-|-|
| `charge` | `cents`, `due_on` |
| `payment` | `cents` |
| `bounce` | `payment`: the payment's reference |
| `dispute` | `charge`: the charge's reference, and `cents` |
| `ruling` | `charge`, `waived_cents`. It ends the dispute, and the rest is owed again |
| `notice` | `step`, `delivered_on` |
| `withdrawal` | `step`. It takes back that notice and the later ones |

## Limits
- **A payment counts from when staff record it,** and can't be given a date. So if the service is down
  over a fee day, the fee is posted as it starts, before staff can record a payment that came in time.
- **Record a notice on the day it's delivered.** A payment from before its recording counts only as
  far as it lowered the least that was owed since that day ended. So if an older check bounces, and
  the tenant then pays the noticed sum, and the notice is recorded after both, it stands. Debt that
  comes back on the day of delivery, before the notice is recorded, is part of its sum.
- **One overdue cent keeps a step that has begun,** though it's under the owner's minimum.
- **A bad check or a rejected dispute buys a tenant one more round of notices.** In the same way, a
  payment that is put on the wrong rental can end its notices, and a bounce doesn't bring them back.
- **Staff can narrow access at once,** by backdating a charge and its notices.
- **To clear a rent, waive its fee too.** The fee stays owed, and can be the ground for a new notice.
  It also stays in a notice's debt if staff posted it by hand, or if its rent was already that low when
  the notice was recorded.
- **A fee is always part of the sum that meets a notice in time,** even if its rent is disputed away. So
  a tenant who disputes $80 of a $100 rent, and pays the other $20 in time, is still overlocked for
  its $20 fee.
- **Money that is paid before a rent is posted goes to older debt first.** So a tenant who owes two
  fees, and pays just the rent a day early, draws another.
- **A rent that staff posted by hand doesn't count as begun.** So a rental's first terms need no 30
  days' notice, and can bill that month again, at any amount.
- **A slip in the policy or the late fee outlasts its correction.** It still applies to that day's
  notices, and to the rents that were posted meanwhile. No route shows the fee that a rent will draw.
- **No entry refunds a credit or moves it to another rental,** even once its own has ended.
- **A withdrawn notice or a settled dispute can't be made again under its old reference.** Sending it
  gets 200, and does nothing.
- **A write that takes a body ignores any query,** so send such things as `last_day` in the body.
- **Guessing at codes is neither slowed nor reported,** and never locks a keypad, since that would keep
  paid-up tenants out. Whoever steals a keypad's token can try every code in about two hours, and
  whoever has the data folder or a backup sooner.
- **A wrong clock does lasting harm.** While it's ahead, steps begin early, rents and fees are posted
  early and stay until they're waived, and a payment in full blocks notices until that date. While it's
  behind, steps are lifted, and an entry can end the notices. If it goes back over a midnight, a notice
  that was just paid off can be recorded again after a bounce.
- **The rules of the time zones are built in,** so a change in the law needs a new build.
- **A full disk stops every write, once the store's reserve is used up.** A payment then gets 507 and
  restores no code, no code can be replaced or taken back, and no rent is posted, though `/healthz`
  says `ok`.
- **A data file that is cut short after a crash loses entries,** and the service starts without them.
  After a clean stop, the same damage keeps it from starting.
- **A notice from before notices kept their debt and their minimum** stays under the earlier rules: only
  payment of all that's overdue ends it, or a dispute that leaves nothing owed of the charges that
  were due before its delivery. The later notices end with it.
- **Any other notice that an earlier build saved** keeps what was left of its debt. So if a dispute that
  was open when it was recorded was rejected before the upgrade, disputing that amount anew still comes
  off.
- **A notice from before notices kept the sum that they were about** is met in time only once less than
  its minimum is owed of all the charges from before its delivery, including debt that has come back.
- **A late fee from before fees were linked to their rents** doesn't come off a notice's debt with its
  rent, so dispute it too.
- **A payment from before payments kept their date** goes to older debt first, even if it was in time
  for a rent. So a rent that was posted by then may still draw its fee.
- **A raise from before due days could be moved** has no date, and may have left no trace. So if that
  version changed a begun rent, a move that brings a rent forward may get `short_notice` needlessly,
  even after a cut. But if a later version, from before this rule, has since set that rental's terms
  or moved its day, a raise that left the rent no higher than the month before's has lost its notice.

## What's proved, and what isn't
SPEC.md makes three promises, and each is proved of the functions that answer the keypads and make the
walking list.

1. **Access narrows only after the required notice and waiting days.** No step is in force until its
   notice, and those of the earlier steps, have been accepted and waited out.
2. **A tenant can always reach a paid-up unit during opening hours,** whatever is owed on their others.
3. **Payment in full restores codes at once, and cancels an overlock that isn't yet fitted.** It leaves
   the unit with no notices, so it's under no step and isn't listed for a lock.

The proofs start from what staff have recorded, so a payment or a dispute counts from then. What
surrounds those functions is only tested: signing in, working out the facility's date and time, sending
the answers, and keeping the data across a crash. The rest of this page has the details. To check them,
run `stet prove --thorough` and `stet test --thorough --scripts`.

**Proved of an account,** for any entries, policies and dates:
- A step is in force just when the unit is overdue, and the notices of that step and the earlier
  ones have been waited out.
- A notice is accepted just when it's the next one, was delivered by today and isn't spent, and its
  debt has been as old and as large as the policy asks ever since the day of delivery ended. It keeps
  that policy's waiting days and minimum, that debt, the sum that it's about, and each charge's
  undisputed amount. An account gains a notice in no other way.
- If too little was overdue for a notice, no bounce or ruling on a later day makes it count. A
  backdated charge can (see the limits).
- Once a payment or a dispute has ended the arrears or a notice, no notice that was delivered before
  that day is accepted.
- An account never refuses a payment. One of all that's overdue leaves it with no notices, and a
  smaller one lifts no step that has begun.
- Whoever pays by a notice's last waiting day what is owed of the charges that were due before its
  delivery is rid of that notice, whatever else is overdue or has been posted since it was recorded.
  So is whoever has by then, since its recording, made payments that haven't bounced of what was then
  owed of those charges, whatever older debt has come back.
  While anything is overdue, a payment, a dispute or a withdrawal ends just the notices that NOTES.md
  says, and no other entry ends any.
- A notice that still stands would have counted when it was recorded, even if its charges had already
  been disputed and waived as they are now, and without the fee on any rent that has since fallen from
  more than that fee to no more.
- Each entry moves the balance and the overdue debt by exactly what it should. A charge keeps its
  due date, a dispute holds back its amount until the ruling, and a payment bounces once. Each proper
  entry is accepted, and one that's refused changes nothing.

**Proved of billing:**
- There is one rent for each month from the first, on the due day or the last day of a shorter month.
  That the due day begins as the day of `from` is only tested.
- A current rental's new terms are refused just when they're backdated or a raise at short notice.
  Once the rent has begun, they change just the amounts from their `from` on, and no unposted rent of
  the next 30 days goes up.
- A move of the due day skips no month and repeats none. It leaves the journal, the account and the
  pending fees alone, so a posted rent keeps its due date and its fee day.
- A move is refused if the rent hasn't begun, or if it would put the next rent before today.
- Once the rent has begun, neither new terms nor a move raises a month's rent with fewer than 30 days'
  notice. This goes by the saved dates of recent raises. It's only tested that those stay saved when
  a rent is posted, and that no move is refused needlessly.
- If the version before movable due days changed a rent with a `from` that isn't yet 30 days past,
  dating its raises puts on record the notice of any raise that it could have made.
- Posting a rental's rents leaves none due. Each month is counted in the same change that adds its
  charge to the journal and the account, with the fee that is then in force. But a month isn't charged
  if its reference already has a charge (see NOTES.md), and it's only tested that each month's
  reference is different.
- A rent draws only the fee that it was posted with, at most once, and only while the rental lasts.
  The fee's days must have passed, and more of the rent must be unpaid than the fee, by both of the
  sums in NOTES.md. Billing never adds a second charge under one reference.
- A rent draws no fee if its amount is paid between its posting and its fee day, in payments that don't
  bounce, whatever else is owed.
- Once all that is due before some day is paid, no charge from before then counts as unpaid for a
  fee, whatever is charged later, until a payment bounces or a dispute is rejected.

**Proved of the stored rows:**
- A keypad opens just when the digits are those of a code that isn't revoked, the point is on the
  way to one of its tenant's current units that isn't locked out, and it's opening hours, or extended
  hours with no curfew. A helper's code counts only for the units that were lent, through its last
  day. So in opening hours a tenant reaches each paid-up unit, whatever is owed on the others.
- A new code has digits that no other has had, and a helper's has the rentals and last day that were
  asked for. Replacing a code or taking it back revokes it.
- The walking list has just the units whose last report differs from what the lock should be, in
  walking order, with the right ones urgent. A paid-up unit is never listed for a lock, and is listed
  for removal if it has one. A report is stored unless it's stale or from the future.
- Recording an entry applies it to the account and adds it to the journal, and changes nothing else.
  If the rental already has that reference, nothing changes, and the entry is refused just when it's
  a different one, or a payment that has bounced. No new one is accepted under `auto/`.
- However late a notice is recorded, its wait is at least that of the policy then in force, and of
  each earlier policy that is on record for its day of delivery or later.
- A tenant can be moved into a unit just when it's free and not reported as overlocked.
- What a tenant or a keypad gets by asking for a tenant, a rental or a list of codes doesn't depend
  on any other tenant's rows, refusals included. Another's journal is refused like one that doesn't
  exist, and a page of a journal has only that rental's entries. This says nothing of timing.

**Proved of every route,** including any added later:
- Only the owner changes the site and its rules. Only staff change tenants, rentals, journals and
  lock reports, or another's codes. The one exception is billing, which changes no rental that has
  ended, and adds only charges of its own to a journal.
- Once there is an entry, a policy that's replaced is kept, unchanged.
- The journal only grows, and an account begins empty and changes only with an entry in its journal.
- A rental keeps its tenant and its unit, which exists, and once ended it stays so.
- A rent that has begun keeps its first due date, and its count of posted months never falls.
- A code changes only by being revoked, and each tenant has one of their own that isn't.

The proofs take it that the store's library works as it says, and that the date never goes back. Most
say nothing of a call that crashes or never ends. Those on paying in time and on a notice that still
stands leave out the notices, fees and payments that an earlier build saved. The one on 30 days' notice
covers such a build's raises only as far as they were dated.

**Checked on every change:** that a unit has at most one tenant, and a tenant at most one code of
their own. The rules under "Proved of every route" are checked too, except that a rental's unit exists.

**Only tested:**
- Signing in and the role that it gives, which roles count as staff, who may read staff's lists or ask
  as a keypad, and reading requests and writing JSON.
- That the routes send the proved answers unchanged. This matters for keeping one tenant's records
  from another, and for the walking list's order and urgency.
- Working out the facility's date and time, that each route uses those, and hashing a code.
- That the owner's settings and a new rental are stored as sent, the figures in a rental's reply,
  the lists of codes and of notices due, and that no unit is on the walking list twice.
- That a replaced policy gets the right last day, and that its minimum and its days overdue still
  apply to a notice from then.
- That a tenant learns nothing of another by a write, or by where a journal's pages end.
- That a notice that an earlier build saved keeps what was left of its debt.
- That the routes date the raises that an earlier build saved before they change a rent, and that one
  whose `from` is 30 days past is found by comparing its rent with the month before's.
- That a moved rent has the amount that is set for its new date, that the route posts what is due
  before and after the move and saves the dates of raises, and which code a refused move gets.
- That a bounced payment is also refused when its request repeats an `idempotency-key`.
- That an entry is kept, and counts once, across crashes and races, and so does each month's rent.
- That billing runs when it should, reaches every rental, catches up after a full disk, and adds each
  fee that is drawn to the journal and the account, linked to its rent.
- That no route that writes acts on a body that it doesn't understand, or on a query alone.
- That the route for setting the rent stores the new terms, and refuses an ended rental.

An account and the whole server are also compared with a plain model on generated histories, with two
tenants, three policies, part disputes, repeats, move-outs, and helpers' codes that expire or are
taken back. Billing has a model of its own, with stops, bounces, disputes, changes of rent and fee,
and moves of the due day. Disputes of billed rents are compared with the same disputes made before any
fee, and moves after an upgrade with the true dates of the raises.

test/readme.py runs the example above, and test/facility.py runs the built program with a whole
facility. With 3,000 units and five years of entries, a keypad's check took under 10 ms, the walking
list about 20 ms, and a start that billed every unit about a second.
