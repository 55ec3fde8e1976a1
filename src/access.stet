// Who is calling, and which rows they may reach. A statement takes each table from one of these
// functions, and the library adds the family's condition, so a handler can't forget it.

import error
import json { Json }
import sql { Row }
import uuid { Uuid }
import server/auth
import server/db { Tx }
import server/http { SignedIn }
import server/owned
import server/row_ids
import server/tables
import server/verbs

// ## Callers

pub type Role = parent | member
pub Role is Json
pub Role is Row

// A member, and the token that they signed in with. A token is stored as its hash.
pub type Bearer { id: Int, token_hash: [u8; 32] }

data TokenOwner is Row { id: Int }

// The role is read later, in the request's own transaction.
pub fn sign_in(request: http.SignInRequest) -> auth.SignIn<Bearer> {
  auth.by_hash_with_id(request.bearer(), find_bearer, bearer => "{bearer.id}")
}

fn find_bearer(take token_hash: [u8; 32]) -> auth.LookupResult<Bearer> {
  owner = Members.whole().find_by_token<TokenOwner>("token_hash", token_hash) else return :unknown
  :found(Bearer { id: owner.id, token_hash }, 0)
}

pub type FamilyTenant {}
pub FamilyTenant is auth.TenantKind { name = "family" }

type Family = owned.TenantOf<FamilyTenant>

pub data InFamily { family: Uuid }

// Anyone in the family that the path names. Others get 404, as if it didn't exist.
pub check Relative { family: Family, me: auth.Owner, id: Int, role: Role, has_private_token: Bool }

pub Relative is verbs.Caller<Bearer> {
  checks = ["in the family"]
  fn admit(take by: SignedIn<Bearer>, given: InFamily, edit tx: Tx) -> Relative {
    admit_relative(by, given, edit tx)
  }
}

fn admit_relative(by: SignedIn<Bearer>, given: InFamily, edit tx: Tx) -> Relative {
  (family, seat) = Members.admit_in(edit tx, by.owner(), "{given.family}")

  // Sign-in comes before the body, which a caller can hold back while their token is replaced
  // or stopped.
  holders = Members.readable(family).where("token_hash = {by.id.token_hash}")
  has_private_token = tx.one<Bool>(
    "select token_hash is not distinct from private_token_hash from {holders}"
  ) else fail error.new(401, "sign in to do this")

  Relative { family, me: by.owner(), id: by.id.id, role: seat.role, has_private_token }
}

pub check Parent { pub relative: Relative }

pub Parent is verbs.Caller<Bearer> {
  checks = ["in the family", "parent"]
  fn admit(take by: SignedIn<Bearer>, given: InFamily, edit tx: Tx) -> Parent {
    relative = admit_relative(by, given, edit tx)
    if relative.role is not :parent { fail error.forbidden() }
    Parent { relative }
  }
}

// ## Families and members

pub type Families {}

Families is tables.OfTenant {
  Tenant = FamilyTenant
  name = "family"
  tenant_column = "id"
}

pub type Members {}
data Seat is Row { role: Role }

Members is tables.OfTenant {
  Tenant = FamilyTenant
  name = "member"
  tenant_column = "family_id"
}

Members is tables.Admits {
  Row = Seat
  member_column = "id"
}

pub Members is row_ids.Table {
  Key = Int
  fn column() -> row_ids.Column { Members.whole().ids_in("id") }
}

// Returns the new family's id, and its table of members, which is empty. The id is made here, so
// this can't reach a family that already exists.
pub fn found_family(edit tx: Tx, name: Str) -> (Uuid, sql.Writable<Members>) {
  id = uuid.v4(Random.bytes(16))
  family = owned.any_tenant<FamilyTenant>("{id}")
  tx.execute("insert into {Families.writable(family)} (name) values ({name})")
  (id, Members.writable(family))
}

pub fn family_of(caller: Relative) -> sql.Rows<Families> { Families.readable(caller.family) }

pub fn members(caller: Relative) -> sql.Rows<Members> { Members.readable(caller.family) }

pub fn editable_members(caller: Parent) -> sql.Writable<Members> {
  Members.writable(caller.relative.family)
}

// A parent may replace anyone's token, and others only their own.
pub fn replace_token(edit tx: Tx, caller: Relative, id: Int, hash: [u8; 32]) {
  members = Members.writable(caller.family)
  if id == caller.id {
    if caller.role is :parent { check_for_other_parent(edit tx, caller) }
    tx.must_change(
      "update {members} set token_hash = {hash}, private_token_hash = {hash} where id = {id}"
    )
  } else {
    if caller.role is not :parent { fail error.forbidden() }
    tx.must_change("update {members} set token_hash = {hash} where id = {id}")
  }
}

// If the reply with a parent's new token is lost, only another parent can let them back in.
fn check_for_other_parent(edit tx: Tx, caller: Relative) {
  others = members(caller).where("role = 'parent' and token_hash is not null and id <> {caller.id}")
  if tx.one<Int>("select id from {others} limit 1") is none {
    fail error.conflict(
      "Add a second parent first, who can let you back in if the reply is lost.",
      code: "only_parent",
    )
  }
}

// Another parent may have been shown any token but a private one, and may have used one to make
// others that are. So only the caller's is left working, which has to be private.
pub fn remove_member(edit tx: Tx, parent: Parent, id: Int) {
  (caller, members) = (parent.relative, editable_members(parent))
  leaver = error.found(tx.one<Seat>("select role from {members} where id = {id}"))
  if leaver.role is :parent and id != caller.id {
    if not caller.has_private_token {
      fail error.conflict(
        "Someone else may have seen your token. Replace it yourself, and use the new one.",
        code: "replace_your_token",
      )
    }

    tx.execute("update {members} set token_hash = null where id <> {caller.id}")
  }

  tx.must_change("delete from {members} where id = {id}")
}

// ## Records
// Everyone in the family reads these, and only its parents change them.

pub type Items {}

Items is tables.OfTenant {
  Tenant = FamilyTenant
  name = "item"
  tenant_column = "family_id"
}

pub fn items(caller: Relative) -> sql.Rows<Items> { Items.readable(caller.family) }

pub fn editable_items(caller: Parent) -> sql.Writable<Items> {
  Items.writable(caller.relative.family)
}

pub type Contracts {}

Contracts is tables.OfTenant {
  Tenant = FamilyTenant
  name = "contract"
  tenant_column = "family_id"
}

pub fn contracts(caller: Relative) -> sql.Rows<Contracts> { Contracts.readable(caller.family) }

pub fn editable_contracts(caller: Parent) -> sql.Writable<Contracts> {
  Contracts.writable(caller.relative.family)
}

pub type Perks {}

Perks is tables.OfTenant {
  Tenant = FamilyTenant
  name = "perk"
  tenant_column = "family_id"
}

pub fn perks(caller: Relative) -> sql.Rows<Perks> { Perks.readable(caller.family) }

pub fn editable_perks(caller: Parent) -> sql.Writable<Perks> {
  Perks.writable(caller.relative.family)
}

pub type PerkSources {}

PerkSources is tables.OfTenant {
  Tenant = FamilyTenant
  name = "perk_source"
  tenant_column = "family_id"
}

pub fn perk_sources(caller: Relative) -> sql.Rows<PerkSources> {
  PerkSources.readable(caller.family)
}

pub fn editable_perk_sources(caller: Parent) -> sql.Writable<PerkSources> {
  PerkSources.writable(caller.relative.family)
}

pub type Discounts {}

Discounts is tables.OfTenant {
  Tenant = FamilyTenant
  name = "discount"
  tenant_column = "family_id"
}

pub fn discounts(caller: Relative) -> sql.Rows<Discounts> { Discounts.readable(caller.family) }

pub fn editable_discounts(caller: Parent) -> sql.Writable<Discounts> {
  Discounts.writable(caller.relative.family)
}

pub type DiscountSources {}

DiscountSources is tables.OfTenant {
  Tenant = FamilyTenant
  name = "discount_source"
  tenant_column = "family_id"
}

pub fn discount_sources(caller: Relative) -> sql.Rows<DiscountSources> {
  DiscountSources.readable(caller.family)
}

pub fn editable_discount_sources(caller: Parent) -> sql.Writable<DiscountSources> {
  DiscountSources.writable(caller.relative.family)
}

// ## Marks
// Everyone in the family reads these, and each changes only their own.

pub type Marks {}

Marks is tables.OfAuthor {
  Tenant = FamilyTenant
  name = "mark"
  tenant_column = "family_id"
  author_column = "member_id"
}

pub fn marks(caller: Relative) -> sql.Rows<Marks> { Marks.readable(caller.family) }

pub fn own_marks(caller: Relative) -> sql.Writable<Marks> { Marks.mine(caller.family, caller.me) }
