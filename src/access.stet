// Who is calling, and what they may do.
import codec
import error
import server/auth
import server/config
import server/http
import server/saved_state { Tx }
import server/verbs
import ./state { database, State }
import ./tenancy { Rental }

// A route that admits one role also admits those with a higher rank.
pub table Role | rank: Int {
  tenant       | 0
  keypad       | 1
  staff        | 2
  owner        | 3
}

pub type Keypad = verbs.HasRole<Text, 1>
pub type Owner = verbs.HasRole<Text, 3>

pub fn is_staff(tx: Tx) -> Bool { tx.role >= Role.staff.rank }

// Billing's changes are the only ones that have no caller.
pub fn is_billing(tx: Tx) -> Bool { tx.user_id == "" and tx.role == 0 }

// Each change begins by testing its caller again. The router has done so already, but the proofs of
// `State.rules` can't see that.
pub fn check_staff(tx: Tx) {
  if not is_staff(tx) { fail error.forbidden() }
}

pub fn check_billing(tx: Tx) {
  if not is_billing(tx) { fail error.forbidden() }
}

pub fn check_owner(tx: Tx) {
  if tx.role != Role.owner.rank { fail error.forbidden() }
}

// The tokens that the operator gives to those who run the facility.
pub type Tokens { owner: config.Tokens, staff: config.Tokens, keypad: config.Tokens }

pub fn Tokens.from_settings() -> Tokens {
  Tokens {
    owner: config.tokens_from_env("OWNER_TOKENS"),
    staff: config.tokens_from_env("STAFF_TOKENS"),
    keypad: config.tokens_from_env("KEYPAD_TOKENS"),
  }
}

pub fn sign_in(tokens: Tokens, request: http.SignInRequest) -> auth.SignIn<Text> {
  if auth.verify_token(request.bearer(), tokens.keypad) is some(proof) {
    return auth.by_proof(proof, Role.keypad.rank)
  }

  if auth.verify_token(request.bearer(), tokens.staff) is some(proof) {
    return auth.by_proof(proof, Role.staff.rank)
  }

  if auth.verify_token(request.bearer(), tokens.owner) is some(proof) {
    return auth.by_proof(proof, Role.owner.rank)
  }

  auth.by_hash(request.bearer(), hash => {
    (id, _) = database.state().tenants.find(it => it.token, codec.hex(hash)) else return :unknown
    :found(id, Role.tenant.rank)
  })
}

// Another tenant gets 404, as if this one didn't exist.
pub fn check_acts_for(user: Str, role: Int, tenant: Str) {
  claim succeeds == (role >= 2 or (role == 0 and user == tenant))

  is_tenant = role == Role.tenant.rank and user == tenant
  if not is_tenant and role < Role.staff.rank { fail error.not_found() }
}

// Returns a rental that the caller may see.
pub fn rental(state: State, caller: http.SignedIn<Text>, id: Str) -> Rental {
  found = error.found(state.rentals.get(id))
  check_acts_for(caller.id, caller.role, found.tenant)
  found
}

// A caller who is the tenant in the route's path, or is staff.
pub check TenantOrStaff { pub readonly caller: http.SignedIn<Text>, pub readonly tenant: Text }

pub fn TenantOrStaff.confirm(self, tx: Tx) { check_acts_for(tx.user_id, tx.role, @tenant) }

pub data TenantPath { tenant: Text }

pub TenantOrStaff is verbs.Caller<Text> {
  checks = ["that tenant or staff"]
  fn admit(
    take by: http.SignedIn<Text>,
    given: TenantPath,
    edit _tx: verbs.NoDatabase,
  ) -> TenantOrStaff {
    check_acts_for(by.id, by.role, given.tenant)
    TenantOrStaff { caller: by, tenant: given.tenant }
  }
}
