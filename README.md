# Storage Gate and Overlocks

An HTTP service for one self-storage facility. It keeps an account for each rented unit, tells the
keypads which codes open which gates, doors and elevator floors, and gives staff a walking list of
padlocks to add or remove.

Access narrows in three steps. Each needs its own delivered notice, and begins at the midnight after
that notice's waiting days, once the earlier steps have begun. Paying all that is overdue on a unit
ends its steps at once.

| Step | What it does | Default: notice from | Default: waiting days |
|-|-|-|-|
| `curfew` | All of the tenant's codes lose the extended hours | 5 days overdue | 3 |
| `lockout` | They no longer open what leads only to this unit | 10 days overdue | 5 |
| `overlock` | The unit goes on the walking list for a padlock | 20 days overdue | 10 |

The defaults aren't taken from any law, so set the policy before you record a notice. NOTES.md has
the finer rules and the open questions.

## Running it

    stet build
    export TIME_ZONE=America/Chicago
    export OWNER=$(openssl rand -hex 16) STAFF=$(openssl rand -hex 16) KEYPAD=$(openssl rand -hex 16)
    OWNER_TOKENS=olga:$OWNER STAFF_TOKENS=sam:$STAFF KEYPAD_TOKENS=panel:$KEYPAD tmp/main &

Each `_TOKENS` setting is a list of `name:token`, separated by commas. The service listens on `HOST`
and `PORT` (127.0.0.1:8080), and keeps its data in `DATA` (./data). This takes a unit from move-in to
an overlock and back:

    call() { curl -s -X "$2" "127.0.0.1:8080$3" -H "Authorization: Bearer $1" ${4:+--json "$4"}; echo; }
    field() { sed "s/.*\"$1\":\"\([^\"]*\)\".*/\1/"; }

    call $OWNER PUT /points/front '{"kind":"gate"}'
    call $OWNER PUT /units/a1 '{"route":["front"],"walk_order":1}'
    ann=$(call $STAFF POST /tenants '{"name":"Ann"}')
    rental=$(call $STAFF POST /rentals '{"tenant":"'$(echo $ann | field id)'","unit":"a1"}' | field id)

    entries=/rentals/$rental/entries
    call $STAFF PUT $entries/rent-jan '{"type":"charge","cents":9500,"due_on":"2026-01-01"}'
    for step in curfew lockout overlock; do
      call $STAFF PUT $entries/$step-jan '{"type":"notice","step":"'$step'","delivered_on":"2026-02-01"}'
    done
    call $STAFF GET /walking-list                                 # add a1
    call $STAFF PUT /units/a1/overlock '{"is_fitted":true}'

    call $STAFF PUT $entries/check-1042 '{"type":"payment","cents":9500}'
    call $STAFF GET /walking-list                                 # remove a1, urgently
    call $KEYPAD POST /points/front/check '{"pin":"'$(echo $ann | field pin)'"}'  # opens, 06:00 to 22:00

## Routes
Callers send `Authorization: Bearer TOKEN`. Staff may also do what a keypad or any tenant may, and
the owner what staff may. A tenant reaches only their own records. A refusal looks like
`{"error":"unit_taken","message":"…"}`. Lists marked * come in pages: pass `?limit=`, and `?from=`
with the last page's `next`.

| Who | Route | Body, or what it gives |
|-|-|-|
| owner | `PUT /points/:point` | `kind`: `gate`, `door` or `floor` |
| owner | `PUT /units/:unit` | `route`: every point on the way to it, and `walk_order` |
| owner | `PUT /policy` | `min_overdue_cents`, and for each step `{"days_overdue":5,"waiting_days":3}` |
| owner | `PUT /hours` | `opening` and `extended`: lists of `{"days":["mon"],"from":"06:00","until":"22:00"}` |
| staff | `GET /points`\*, `/units`\*, `/tenants`\* | |
| staff | `POST /tenants` | `name`. Gives the tenant's `token` and `pin`, this once |
| staff | `POST /tenants/:tenant/token` | Replaces the token |
| staff | `POST /rentals` | `tenant`, `unit` |
| staff | `POST /rentals/:rental/end` | |
| staff | `PUT /rentals/:rental/entries/:reference` | An entry (below) |
| staff | `GET /notices-due` | The notices that would count if delivered today |
| staff | `GET /walking-list` | The locks to `add` or `remove`, in walking order |
| staff | `GET /units/:unit/overlock` | What to do at this door now. Ask just before fitting a lock |
| staff | `PUT /units/:unit/overlock` | `is_fitted`, and `seen_at` if it's reported later |
| keypad | `POST /points/:point/check` | `pin`. Gives `{"opens":true}` or `false` |
| tenant | `GET /policy`, `/hours` | |
| tenant | `GET /tenants/:tenant`, `/rentals/:rental` | Balances, notices and the steps in force |
| tenant | `GET /rentals/:rental/entries`\* | The journal |
| tenant | `GET /tenants/:tenant/codes` | The gates, doors and floors that each code opens |
| tenant | `POST /tenants/:tenant/code` | Replaces their own code, and gives its `pin` |
| tenant | `POST /tenants/:tenant/helpers` | `helper`, `rentals` and an optional `last_day`. Gives a `pin` |
| tenant | `DELETE /tenants/:tenant/helpers/:code` | |

The sender chooses an entry's reference, such as an invoice's number. Sending the same entry again
gets 200 and changes nothing, and sending another under that reference gets 409.

| An entry's `type` | Its other fields |
|-|-|
| `charge` | `cents`, `due_on` |
| `payment` | `cents` |
| `bounce` | `payment`: the payment's reference |
| `dispute` | `charge`: the charge's reference, and `cents` |
| `ruling` | `charge`, `waived_cents`. It ends the dispute, and the rest is owed again |
| `notice` | `step`, `delivered_on` |
| `withdrawal` | `step`. It takes back that notice and the later ones |

## What's proved, and what isn't
**Proved,** for any accounts and dates:
- A step is in force only while the unit is overdue, and the notices of that step and the earlier
  ones have been waited out. An account gains a notice only when one is recorded as delivered, by
  today, for a debt as old and as large as the policy asks. It keeps that policy's waiting days.
- During opening hours, a code opens the whole way to each paid-up unit that it's meant for,
  whatever is owed on the others.
- A code opens nothing but the way to its own tenant's current units that aren't locked out. A
  helper's opens only the way to those that were lent, through its last day, and a revoked one
  opens nothing.
- An account never refuses a payment, and a payment of all that's overdue leaves it with no notices.
- A charge, a payment, a bounce or a waiver moves the balance by exactly its amount. No other entry
  moves it, and one that's refused changes nothing.
- The walking list has just the units whose lock differs from what it should be. A paid-up unit is
  never listed for a lock, and is listed for removal if it has one.

These rest on the store's library working as it says.

**Checked on every change:** only the owner changes the site and its rules, only staff change
accounts and lock reports, an account changes only with an entry in its journal, the journal only
grows, a unit has one tenant, and a tenant always has one code of their own.

**Only tested:** the local date and whether it's opening hours, finding a code by its digits,
reading a unit's last lock report, that a proper notice is accepted and a spent one isn't, what a
dispute does to the debt and its notices, that a payment bounces once, that a repeated entry counts
once even across crashes, the order of the walking list, that tenants can't see each other, and the
routes that connect all of this. The server is also compared with a plain model on generated
histories. test/facility.py runs the built program. With 3,000 units and five years of entries, a
keypad's check took under 10 ms and the walking list about 12 ms.
