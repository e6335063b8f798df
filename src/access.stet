// Who may do what. Each kind of caller has its own list of tokens, which is read at startup.
import error
import settings
import server/auth
import server/config
import server/http { SignedIn }
import server/verbs
import ./inputs

// The number that the server library knows each role by. A higher one doesn't include a lower.
pub table Role | number: Int {
  meter        | 1
  planner      | 2
  electrician  | 3
}

pub type Tokens { meters: config.Tokens, planners: config.Tokens, electricians: config.Tokens }

pub fn Tokens.from_env() -> Tokens {
  meters = config.tokens_from_env("METER_TOKENS")
  planners = config.tokens_from_env("PLANNER_TOKENS")
  electricians = config.tokens_from_env("ELECTRICIAN_TOKENS")
  if meters.overlaps(planners) or meters.overlaps(electricians) {
    fail settings.invalid("METER_TOKENS", "has a token that's in another list too")
  }

  if planners.overlaps(electricians) {
    fail settings.invalid("PLANNER_TOKENS", "has a token that's in another list too")
  }

  Tokens { meters, planners, electricians }
}

pub fn Tokens.sign_in(self, request: http.SignInRequest) -> auth.SignIn<Text> {
  token = request.bearer()
  if auth.verify_token(token, @meters) is some(proof) { return sign_in_as(:meter, proof) }
  if auth.verify_token(token, @planners) is some(proof) { return sign_in_as(:planner, proof) }
  sign_in_as(:electrician, auth.verify_token(token, @electricians))
}

// An id begins with the role, so that the same name in two lists is two callers.
fn sign_in_as(role: Role, proof: auth.Proof?) -> auth.SignIn<Text> {
  auth.by_proof_lookup(proof, proved => :found("{role}:{proved.id}", role.number))
}

data Given { request: http.Request }

// What every caller's `admit` does. The order matters: a 403 comes before any complaint about the
// query, and that comes before any input is read.
fn check_role_then_query(by: SignedIn<Text>, allowed: [Role], given: Given) {
  if not allowed.any(role => role.number == by.role) { fail error.forbidden() }
  inputs.check_query(given.request)
}

pub check Meter { pub readonly caller: SignedIn<Text> }

pub Meter is verbs.Caller<Text> {
  checks = ["meter"]
  fn admit(take by: SignedIn<Text>, given: Given, edit _tx: verbs.NoDatabase) -> Meter {
    check_role_then_query(by, [:meter], given)
    Meter { caller: by }
  }
}

pub check Electrician { pub readonly caller: SignedIn<Text> }

pub Electrician is verbs.Caller<Text> {
  checks = ["electrician"]
  fn admit(take by: SignedIn<Text>, given: Given, edit _tx: verbs.NoDatabase) -> Electrician {
    check_role_then_query(by, [:electrician], given)
    Electrician { caller: by }
  }
}

pub check Planner { pub readonly caller: SignedIn<Text> }

pub Planner is verbs.Caller<Text> {
  checks = ["planner"]
  fn admit(take by: SignedIn<Text>, given: Given, edit _tx: verbs.NoDatabase) -> Planner {
    check_role_then_query(by, [:planner], given)
    Planner { caller: by }
  }
}

// Someone who may read everything. A meter's token sits in a rack, so it can't read anything.
pub check Reader {}

pub Reader is verbs.Caller<Text> {
  checks = ["planner or electrician"]
  may_write = false
  fn admit(take by: SignedIn<Text>, given: Given, edit _tx: verbs.NoDatabase) -> Reader {
    check_role_then_query(by, [:planner, :electrician], given)
    Reader {}
  }
}
