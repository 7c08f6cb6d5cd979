// The routes by which a tenant lends codes to helpers.
import error
import json { Json }
import time { Date }
import server/http { Request, Response }
import server/verbs { Verbs }
import ./access { TenantOrStaff }
import ./code_routes
import ./codes { Code, LentRentals, Loan }
import ./site_clock
import ./state { database }
import ./stray_input
import ./tenancy { Name }

const max_helpers_per_tenant = 50

pub fn add_routes(edit router: http.Router<Text>) {
  router.write("POST /tenants/:tenant/helpers", lend_code)
  router.write("DELETE /tenants/:tenant/helpers/:code", take_back_code)
}

data NewLoan is Json { helper: Name, rentals: LentRentals, last_day: Date? = none }

fn lend_code(admitted: TenantOrStaff, request: Request, new: NewLoan) -> Response {
  // What is lent is what was asked for.
  claim before code_routes.issue(_, _, lender, lent) {
    lender == admitted.tenant
      and lent is some(loan)
      and loan.rentals == new.rentals
      and loan.last_day == new.last_day
  }

  database.write(request, admitted.caller, (state, tx) => {
    admitted.confirm(tx)
    tenant = admitted.tenant
    if not state.tenants.has(tenant) { fail error.not_found() }
    for id in new.rentals {
      rental = state.rentals.get(id) else fail error.not_found()
      if rental.tenant != tenant { fail error.not_found() }
      rental.check_not_ended()
    }

    loan = Loan { helper: new.helper, rentals: new.rentals, last_day: new.last_day }
    if loan.has_expired(site_clock.at(tx.now).date) {
      fail error.bad_request("That last day has already passed.")
    }

    if state.codes.count_by(it => it.lent, tenant) >= max_helpers_per_tenant {
      fail error.conflict("Take back a helper's code first.", code: "too_many_helpers")
    }

    http.json_of(201, code_routes.issue(edit state, edit tx, tenant, loan))
  })
}

fn take_back_code(
  admitted: TenantOrStaff,
  request: Request,
  code: Str,
  body: http.Body,
) -> Response {
  stray_input.refuse(request, body)
  database.write(request, admitted.caller, (state, tx) => {
    claim if succeeds {
      state.codes.row((admitted.tenant, code)) is some(now) and now.is_revoked
    }

    admitted.confirm(tx)
    lent = error.found(state.codes.get((admitted.tenant, code)))
    if lent.loan is none { fail error.not_found() }
    state.codes.put((admitted.tenant, code), Code { ..lent, is_revoked: true })
    tx.allow_when_full()
    http.empty(204)
  })
}
