// The routes that add to a rental's journal and read it.
import error
import json { Json }
import server/http { Request, Response, SignedIn, Staff }
import server/verbs { Verbs }
import ./access
import ./account { Refusal }
import ./entries { Entry, Posting, Reference }
import ./paging { Page, PageWanted }
import ./rental_routes
import ./site_clock
import ./state { database }

pub fn add_routes(edit router: http.Router<Text>) {
  router.write("PUT /rentals/:rental/entries/:reference", put_entry)
  router.read("GET /rentals/:rental/entries", list_entries)
}

fn put_entry(
  staff: Staff<Text>,
  request: Request,
  rental: Str,
  reference: Reference,
  entry: Entry,
) -> Response {
  database.write(request, staff, (state, tx) => {
    today = site_clock.at(tx.now).date
    var row = error.found(state.rentals.get(rental))
    if state.journal.find(it => it.reference, (rental, reference)) is some((_, earlier)) {
      if earlier.entry != entry {
        fail error.conflict("Another entry has that reference.", code: "reference_taken")
      }

      return http.json_of(200, rental_routes.view(rental, row, today))
    }

    if row.is_ended and entry is :notice(_) {
      fail error.conflict("That rental has ended.", code: "rental_ended")
    }

    row.account.post(reference, entry, state.policy, today) catch refusal {
      fail as_conflict(refusal)
    }

    state.rentals.put(rental, row)
    posting = Posting { reference, entry, by: tx.user_id, at: tx.now }
    state.journal.insert((rental, state.journal.count_under(rental)), posting)
    http.json_of(201, rental_routes.view(rental, row, today))
  })
}

fn as_conflict(refusal: Refusal) -> error.Error {
  error.conflict("{refusal.message}", code: "{refusal}")
}

data PostingView is Json { reference: Text, entry: Entry, by: Text, at: Moment }

fn list_entries(
  caller: SignedIn<Text>,
  request: Request,
  rental: Str,
  wanted: PageWanted,
) -> Page<PostingView> {
  database.read(request, state => {
    _ = access.rental(state, caller, rental)
    page = state.journal.all().under(rental).page(wanted.from, wanted.limit, (_, row) => {
      PostingView { reference: row.reference, entry: row.entry, by: row.by, at: row.at }
    })

    Page { items: page.items, next: page.next }
  })
}
