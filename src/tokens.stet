// The rules for tokens. A member has one at most, whose hash is in their row's `token_hash`.
// - Replacing it stores another hash, and stopping it leaves none. Either takes effect at once.
// - A token is private if nobody else was shown it, so it came from signing up or from replacing
//   one's own. Only those two also put its hash in `private_token_hash`, and it's private while the
//   two columns match. So whatever sets only `token_hash`, as an older build does, makes a token
//   that isn't private, and nothing has to clear the other column.
// - Removing another parent stops every token but the caller's, which has to be private.
// - A family always has a parent whose token works, which the database enforces (database.stet).
part of access

// ## Signing in

// A member, and the token that they signed in with. A token is stored as its hash.
pub type Bearer { id: Int, token_hash: [u8; 32] }

data TokenOwner is Row { id: Int }

// The role is read later, in the request's own transaction.
pub fn sign_in(request: http.SignInRequest) -> auth.SignIn<Bearer> {
  auth.by_hash_with_id(request.bearer(), find_bearer, bearer => "{bearer.id}")
}

fn find_bearer(take token_hash: [u8; 32]) -> auth.LookupResult<Bearer> {
  owner = Members.whole().find_by_token<TokenOwner>("token_hash", token_hash) else return :unknown
  :found(Bearer { id: owner.id, token_hash }, 0)
}

type Secrecy = private | shown_to_others

// Sign-in comes before the body, which a caller can hold back while their token is replaced or
// stopped. So the request's own transaction looks again, and fails if it no longer works.
fn recheck_token(edit tx: Tx, family: Family, bearer: Bearer) -> Secrecy {
  holders = Members.readable(family).where("token_hash = {bearer.token_hash}")
  is_private = tx.one<Bool>(
    "select token_hash is not distinct from private_token_hash from {holders}"
  ) else fail error.new(401, "sign in to do this")

  if is_private { :private } else { :shown_to_others }
}

// ## Replacing and stopping

// A parent may set anyone's token, and others only their own.
pub fn set_token_hash(edit tx: Tx, caller: Relative, id: Int, hash: [u8; 32]) {
  members = Members.writable(caller.family)
  if id == caller.id {
    if caller.role is :parent { check_for_other_parent(edit tx, caller) }
    tx.must_change(
      "update {members} set token_hash = {hash}, private_token_hash = {hash} where id = {id}"
    )
  } else {
    if caller.role is not :parent { fail error.forbidden() }
    tx.must_change("update {members} set token_hash = {hash} where id = {id}")
  }
}

// If the reply with a parent's new token is lost, only another parent can let them back in.
fn check_for_other_parent(edit tx: Tx, caller: Relative) {
  others = members(caller).where("role = 'parent' and token_hash is not null and id <> {caller.id}")
  if tx.one<Int>("select id from {others} limit 1") is none {
    fail error.conflict(
      "Add a second parent first, who can let you back in if the reply is lost.",
      code: "only_parent",
    )
  }
}

// Call this before a member is removed. Another parent may have been shown any token but a private
// one, and may have used one to make others that are. So only the caller's is left working.
pub fn stop_tokens_for_removal(edit tx: Tx, parent: Parent, leaver_id: Int) {
  (caller, members) = (parent.relative, editable_members(parent))
  leaver = error.found(tx.one<Seat>("select role from {members} where id = {leaver_id}"))
  if leaver.role is not :parent or leaver_id == caller.id { return }
  if caller.token is not :private {
    fail error.conflict(
      "Someone else may have seen your token. Replace it yourself, and use the new one.",
      code: "replace_your_token",
    )
  }

  tx.execute("update {members} set token_hash = null where id <> {caller.id}")
}
