// Who is calling, and which rows they may reach. A statement takes each table from one of these
// functions, and the library adds the family's condition, so a handler can't forget it.
// Signing in, and the rules for replacing and stopping tokens, are in tokens.stet.

part tokens

import error
import json { Json }
import sql { Row }
import uuid { Uuid }
import server/auth
import server/db { Tx }
import server/http { SignedIn }
import server/owned
import server/row_ids
import server/tables
import server/verbs

// ## Callers

pub type Role = parent | member
pub Role is Json
pub Role is Row

pub type FamilyTenant {}
pub FamilyTenant is auth.TenantKind { name = "family" }

type Family = owned.TenantOf<FamilyTenant>

pub data InFamily { family: Uuid }

// Anyone in the family that the path names. Others get 404, as if it didn't exist.
pub check Relative { family: Family, me: auth.Owner, id: Int, role: Role, token: Secrecy }

pub Relative is verbs.Caller<Bearer> {
  checks = ["in the family"]
  fn admit(take by: SignedIn<Bearer>, given: InFamily, edit tx: Tx) -> Relative {
    admit_relative(by, given, edit tx)
  }
}

fn admit_relative(by: SignedIn<Bearer>, given: InFamily, edit tx: Tx) -> Relative {
  (family, seat) = Members.admit_in(edit tx, by.owner(), "{given.family}")
  token = recheck_token(edit tx, family, by.id)
  Relative { family, me: by.owner(), id: by.id.id, role: seat.role, token }
}

pub check Parent { pub relative: Relative }

pub Parent is verbs.Caller<Bearer> {
  checks = ["in the family", "parent"]
  fn admit(take by: SignedIn<Bearer>, given: InFamily, edit tx: Tx) -> Parent {
    relative = admit_relative(by, given, edit tx)
    if relative.role is not :parent { fail error.forbidden() }
    Parent { relative }
  }
}

// ## Families and members

pub type Families {}

Families is tables.OfTenant {
  Tenant = FamilyTenant
  name = "family"
  tenant_column = "id"
}

pub type Members {}
data Seat is Row { role: Role }

Members is tables.OfTenant {
  Tenant = FamilyTenant
  name = "member"
  tenant_column = "family_id"
}

Members is tables.Admits {
  Row = Seat
  member_column = "id"
}

pub Members is row_ids.Table {
  Key = Int
  fn column() -> row_ids.Column { Members.whole().ids_in("id") }
}

// Returns the new family's id, and its table of members, which is empty. The id is made here, so
// this can't reach a family that already exists.
pub fn found_family(edit tx: Tx, name: Str) -> (Uuid, sql.Writable<Members>) {
  id = uuid.v4(Random.bytes(16))
  family = owned.any_tenant<FamilyTenant>("{id}")
  tx.execute("insert into {Families.writable(family)} (name) values ({name})")
  (id, Members.writable(family))
}

pub fn family_of(caller: Relative) -> sql.Rows<Families> { Families.readable(caller.family) }

pub fn members(caller: Relative) -> sql.Rows<Members> { Members.readable(caller.family) }

pub fn editable_members(caller: Parent) -> sql.Writable<Members> {
  Members.writable(caller.relative.family)
}

// ## Records
// Everyone in the family reads these, and only its parents change them.

pub type Items {}

Items is tables.OfTenant {
  Tenant = FamilyTenant
  name = "item"
  tenant_column = "family_id"
}

pub fn items(caller: Relative) -> sql.Rows<Items> { Items.readable(caller.family) }

pub fn editable_items(caller: Parent) -> sql.Writable<Items> {
  Items.writable(caller.relative.family)
}

pub type Contracts {}

Contracts is tables.OfTenant {
  Tenant = FamilyTenant
  name = "contract"
  tenant_column = "family_id"
}

pub fn contracts(caller: Relative) -> sql.Rows<Contracts> { Contracts.readable(caller.family) }

pub fn editable_contracts(caller: Parent) -> sql.Writable<Contracts> {
  Contracts.writable(caller.relative.family)
}

pub type Perks {}

Perks is tables.OfTenant {
  Tenant = FamilyTenant
  name = "perk"
  tenant_column = "family_id"
}

pub fn perks(caller: Relative) -> sql.Rows<Perks> { Perks.readable(caller.family) }

pub fn editable_perks(caller: Parent) -> sql.Writable<Perks> {
  Perks.writable(caller.relative.family)
}

pub type PerkSources {}

PerkSources is tables.OfTenant {
  Tenant = FamilyTenant
  name = "perk_source"
  tenant_column = "family_id"
}

pub fn perk_sources(caller: Relative) -> sql.Rows<PerkSources> {
  PerkSources.readable(caller.family)
}

pub fn editable_perk_sources(caller: Parent) -> sql.Writable<PerkSources> {
  PerkSources.writable(caller.relative.family)
}

pub type Discounts {}

Discounts is tables.OfTenant {
  Tenant = FamilyTenant
  name = "discount"
  tenant_column = "family_id"
}

pub fn discounts(caller: Relative) -> sql.Rows<Discounts> { Discounts.readable(caller.family) }

pub fn editable_discounts(caller: Parent) -> sql.Writable<Discounts> {
  Discounts.writable(caller.relative.family)
}

pub type DiscountSources {}

DiscountSources is tables.OfTenant {
  Tenant = FamilyTenant
  name = "discount_source"
  tenant_column = "family_id"
}

pub fn discount_sources(caller: Relative) -> sql.Rows<DiscountSources> {
  DiscountSources.readable(caller.family)
}

pub fn editable_discount_sources(caller: Parent) -> sql.Writable<DiscountSources> {
  DiscountSources.writable(caller.relative.family)
}

// ## Marks
// Everyone in the family reads these, and each changes only their own.

pub type Marks {}

Marks is tables.OfAuthor {
  Tenant = FamilyTenant
  name = "mark"
  tenant_column = "family_id"
  author_column = "member_id"
}

pub fn marks(caller: Relative) -> sql.Rows<Marks> { Marks.readable(caller.family) }

pub fn own_marks(caller: Relative) -> sql.Writable<Marks> { Marks.mine(caller.family, caller.me) }
