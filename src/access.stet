// Who is calling, and what they may do.
import server/auth
import server/config
import server/http
import server/verbs

// A route that admits one role also admits those with a higher rank.
pub table Role | rank: Int {
  staff        | 2
  owner        | 3
}

pub type Owner = verbs.HasRole<Text, 3>

// The tokens that the operator gives to those who run the facility.
pub type Tokens { owner: config.Tokens, staff: config.Tokens }

pub fn Tokens.from_settings() -> Tokens {
  Tokens {
    owner: config.tokens_from_env("OWNER_TOKENS"),
    staff: config.tokens_from_env("STAFF_TOKENS"),
  }
}

pub fn sign_in(tokens: Tokens, request: http.SignInRequest) -> auth.SignIn<Text> {
  if auth.verify_token(request.bearer(), tokens.staff) is some(proof) {
    return auth.by_proof(proof, Role.staff.rank)
  }

  auth.by_proof(auth.verify_token(request.bearer(), tokens.owner), Role.owner.rank)
}
