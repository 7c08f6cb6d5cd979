// The routes that add to a rental's journal and read it.
import error
import json { Json }
import time { Date }
import server/http { Request, Response, SignedIn, Staff }
import server/verbs { Verbs }
import ./access
import ./account { Account, Refusal }
import ./entries { Entry, Posting, Reference }
import ./paging { Page, PageWanted }
import ./policy { Policy }
import ./rental_routes
import ./site_clock
import ./state { database, State }
import ./tenancy { Rental }

pub fn add_routes(edit router: http.Router<Text>) {
  router.write("PUT /rentals/:rental/entries/:reference*", put_entry)
  router.read("GET /rentals/:rental/entries", list_entries)
}

fn put_entry(
  staff: Staff<Text>,
  request: Request,
  rental: Str,
  reference: http.WithSlashes,
  entry: Entry,
) -> Response {
  claim before record(_, id, posting, _) {
    id == rental and posting.reference == reference.text and posting.entry == entry
  }

  name = error.check_field("reference", Reference.of(reference.text), "must have 1 to 100 bytes")
  response = database.write(request, staff, (state, tx) => {
    claim if succeeds { record returned _ }

    access.check_staff(tx)
    today = site_clock.at(tx.now).date
    posting = Posting { reference: name, entry, by: tx.user_id, at: tx.now }
    is_new = record(edit state, rental, posting, today)
    view = rental_routes.view(rental, error.found(state.rentals.get(rental)), today)
    http.json_of(if is_new { 201 } else { 200 }, view)
  })

  // A request that repeats an idempotency key gets its first reply, and never reaches `record`.
  if response.is_repeat {
    database.read(
      request,
      state => check_not_bounced(error.found(state.rentals.get(rental)), name, entry),
    )
  }

  response
}

// A repeat adds no money, so it mustn't look like success when a check clears the second time.
fn check_not_bounced(rental: Rental, reference: Str, repeated: Entry) {
  if repeated is :payment(_) and rental.account.has_bounced(reference) {
    fail error.conflict(
      "That payment has bounced. If it has cleared since, send it under a new reference.",
      code: "payment_bounced",
    )
  }
}

// Returns false if the rental already has this entry.
fn record(edit state: State, rental: Text, posting: Posting, today: Date) -> Bool {
  spec was = old state
  spec is_recorded = succeeds and result

  // A reference counts once. Sending its entry again succeeds, unless that's a payment that has
  // bounced, and sending another doesn't.
  claim if not is_recorded { identical(state, was) }
  claim every key: (Text, Int) {
    if was.journal.row(key) is some(earlier)
        and key.0 == rental
        and earlier.reference == posting.reference {
      not is_recorded
        and succeeds
          == (was.rentals.row(rental) is some(row)
            and earlier.entry == posting.entry
            and not (posting.entry is :payment(_) and row.account.has_bounced(posting.reference)))
    }
  }

  // A new entry is recorded whenever the account accepts it, but for one under auto/, and a notice
  // after the rental ends.
  claim if not was.has_reference(rental, posting.reference) {
    succeeds == is_recorded
      and succeeds
        == (was.rentals.row(rental) is some(row)
          and row.account.accepts(posting.entry, policy_for(was, posting.entry), today)
          and not posting.reference.starts_with("auto/")
          and not (row.is_ended and posting.entry is :notice(_)))
  }

  // The rental gets the account that posting gave, and its journal the entry. Nothing else changes.
  claim if is_recorded {
    was.rentals.row(rental) is some(row)
      and state.rentals.row(rental) == some(Rental {
        ..row,
        account: posted(row.account, posting, policy_for(was, posting.entry), today),
      })
  }

  claim if is_recorded {
    next = (rental, was.journal.count_under(rental))
    was.journal.row(next) is none
      and state.journal.row(next) == some(posting)
      and state.journal.differs_only_at(was.journal, next)
      and state.rentals.differs_only_at(was.rentals, rental)
      and identical(state, State { ..was, rentals: state.rentals, journal: state.journal })
  }

  // No change of policy since its delivery cuts a notice's wait short.
  claim if is_recorded and posting.entry is :notice(notice) {
    state.rentals.row(rental) is some(row)
      and row.account.notices.last() is some(served)
      and served.step == notice.step
      and served.delivered_on == notice.delivered_on
      and served.waiting_days >= was.policy.rule_for(notice.step).waiting_days
      and every number: Int {
        if was.past_policies.row(number) is some(past) and notice.delivered_on <= past.last_day {
          served.waiting_days >= past.policy.rule_for(notice.step).waiting_days
        }
      }
  }

  var row = error.found(state.rentals.get(rental))
  earlier = state.journal.find(it => it.reference, (rental, posting.reference))?.1.entry
  if earlier == some(posting.entry) {
    check_not_bounced(row, posting.reference, posting.entry)
    return false
  }

  if entries.is_reserved(posting.reference) {
    fail error.conflict("References under auto/ are kept for billing.", code: "reserved_reference")
  }

  if earlier is not none {
    fail error.conflict("Another entry has that reference.", code: "reference_taken")
  }

  if posting.entry is :notice(_) { row.check_not_ended() }
  policy = policy_for(state, posting.entry)
  row.account.post(posting.reference, posting.entry, policy, today) catch refusal {
    fail as_conflict(refusal)
  }

  state.rentals.put(rental, row)
  state.journal.insert((rental, state.journal.count_under(rental)), posting)
  true
}

fn policy_for(state: State, entry: Entry) -> Policy {
  if entry is :notice(notice) { state.policy_since(notice.delivered_on) } else { state.policy }
}

// Only the claims call this, since they can't call a method that edits.
fn posted(take account: Account, posting: Posting, policy: Policy, today: Date) -> Account {
  account.post(posting.reference, posting.entry, policy, today)
  account
}

fn as_conflict(refusal: Refusal) -> error.Error {
  error.conflict("{refusal.message}", code: "{refusal}")
}

pub data PostingView { reference: Text, entry: Entry, by: Text, at: Moment }
pub PostingView is Json

fn list_entries(
  caller: SignedIn<Text>,
  request: Request,
  rental: Str,
  wanted: PageWanted,
) -> Page<PostingView> {
  database.read(request, state => entries_reply(state, caller, rental, wanted))
}

pub fn entries_reply(
  state: State,
  caller: SignedIn<Text>,
  rental: Str,
  wanted: PageWanted,
) -> Page<PostingView> {
  claim if succeeds {
    every item in result.items {
      any key: (Text, Int) {
        state.journal.row(key) is some(row)
          and key.0 == rental
          and item
            == PostingView { reference: row.reference, entry: row.entry, by: row.by, at: row.at }
      }
    }
  }

  _ = access.rental(state, caller, rental)
  page = state.journal.all().under(rental).page(wanted.from, wanted.limit, (_, row) => {
    PostingView { reference: row.reference, entry: row.entry, by: row.by, at: row.at }
  })

  Page { items: page.items, next: page.next }
}
