// The routes for tenants and their tokens.
import codec
import error
import json { Json }
import time { Date }
import server/auth
import server/http { Request, Response, SignedIn, Staff }
import server/verbs { Verbs }
import ./access { TenantOrStaff }
import ./code_routes
import ./paging { Page, PageWanted }
import ./rental_routes { RentalView }
import ./site_clock
import ./state { database, State }
import ./stray_input
import ./tenancy { Name, Rental, Tenant }

pub fn add_routes(edit router: http.Router<Text>) {
  router.write("POST /tenants", add_tenant)
  router.read("GET /tenants", list_tenants)
  router.read("GET /tenants/:tenant", show_tenant)
  router.write("POST /tenants/:tenant/token", replace_token)
}

data NewTenant is Json { name: Name }
data AddedTenant is Json { id: Text, name: Text, pin: Text }

fn add_tenant(staff: Staff<Text>, request: Request, new: NewTenant) -> Response {
  token = auth.new_token()
  database.write(request, staff, (state, tx) => {
    access.check_staff(tx)
    id = tx.new_id()
    state.tenants.insert(id, Tenant { name: new.name, token_hash: codec.hex(token.hash) })
    code = code_routes.issue(edit state, edit tx, id, loan: none)
    http.json_of(201, AddedTenant { id, name: new.name, pin: code.pin }).with_token("token", token)
  })
}

data TenantSummary is Json { id: Text, name: Text }

fn list_tenants(_: Staff<Text>, request: Request, wanted: PageWanted) -> Page<TenantSummary> {
  database.read(request, state => {
    page = state.tenants.all()
      .page(wanted.from, wanted.limit, (id, tenant) => { TenantSummary { id, name: tenant.name } })

    Page { items: page.items, next: page.next }
  })
}

pub data TenantView { id: Text, name: Text, rentals: List<RentalView> }
pub TenantView is Json

fn show_tenant(admitted: TenantOrStaff, request: Request) -> TenantView {
  today = site_clock.today()
  database.read(request, state => tenant_reply(state, admitted.caller, admitted.tenant, today))
}

pub fn tenant_reply(state: State, caller: SignedIn<Text>, tenant: Str, today: Date) -> TenantView {
  access.check_acts_for(caller.id, caller.role, tenant)
  view(tenant, error.found(state.tenants.get(tenant)), state.rentals_of(tenant), today)
}

fn view(id: Str, tenant: Tenant, rentals: [(Text, Rental)], today: Date) -> TenantView {
  views = rentals.map(((key, rental)) => rental_routes.view(key, rental, today))
  TenantView { id, name: tenant.name, rentals: views }
}

fn replace_token(staff: Staff<Text>, request: Request, tenant: Str, body: http.Body) -> Response {
  stray_input.refuse(request, body)
  token = auth.new_token()
  database.write(request, staff, (state, tx) => {
    access.check_staff(tx)
    var row = error.found(state.tenants.get(tenant))
    row.token_hash = codec.hex(token.hash)
    state.tenants.put(tenant, row)
    http.empty(204).with_token("token", token)
  })
}
