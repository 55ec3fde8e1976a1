// Who is calling, and which rows they may reach. A statement takes each table from one of these
// functions, and the library adds the family's condition, so a handler can't forget it.

import uuid
import server/auth
import server/db { Tx }
import server/owned
import server/tables

pub type FamilyTenant {}
pub FamilyTenant is auth.TenantKind { name = "family" }

pub type Families {}

Families is tables.OfTenant {
  Tenant = FamilyTenant
  name = "family"
  tenant_column = "id"
}

// Returns the new family's id. That's made here, so this can't reach a family that already exists.
pub fn found_family(edit tx: Tx, name: Str) -> uuid.Uuid {
  id = uuid.v4(Random.bytes(16))
  family = owned.any_tenant<FamilyTenant>("{id}")
  tx.execute("insert into {Families.writable(family)} (name) values ({name})")
  id
}
