// The stored data, and the rules that every change to it follows.
import error
import server/saved_state { Tx }
import server/store
import ./access { Role }
import ./entries { Posting }
import ./hours { default_hours, Hours }
import ./policy { default_policy, Policy }
import ./site { Point, Unit }
import ./tenancy { Rental, Tenant }

pub data TenantIndexes { token: store.Index<Text> }

pub TenantIndexes is store.Indexes<Text, Tenant> {
  fn add_keys(edit self, _id: Text, tenant: Tenant) { @token.add_unique(tenant.token_hash) }
}

pub data RentalIndexes { tenant: store.Index<Text>, occupied_unit: store.Index<Text> }

pub RentalIndexes is store.Indexes<Text, Rental> {
  fn add_keys(edit self, _id: Text, rental: Rental) {
    @tenant.add(rental.tenant)
    if not rental.is_ended { @occupied_unit.add_unique(rental.unit) }
  }
}

// A posting's key is its rental and its position in that rental's journal.
pub data JournalIndexes { reference: store.Index<(Text, Text)> }

pub JournalIndexes is store.Indexes<(Text, Int), Posting> {
  fn add_keys(edit self, key: (Text, Int), posting: Posting) {
    @reference.add_unique((key.0, posting.reference))
  }
}

pub type State {
  pub policy: Policy = default_policy,
  pub hours: Hours = default_hours,
  pub points: store.Table<Text, Point> = store.Table(),
  pub units: store.Table<Text, Unit> = store.Table(),
  pub tenants: store.Table<Text, Tenant, store.InMemory, TenantIndexes> = store.Table(),
  pub rentals: store.Table<Text, Rental, store.InMemory, RentalIndexes> = store.Table(),
  pub journal: store.Table<(Text, Int), Posting, store.InMemory, JournalIndexes> = store.Table(),
}

pub State is store.Tables

pub const database = saved_state.Database<State>.new()

// Returns the rental that occupies this unit now.
pub fn State.rental_of(self, unit: Str) -> Rental? {
  @rentals.find(it => it.occupied_unit, unit)?.1
}

pub State is saved_state.Stored {
  // A tenant's token may be replaced while a request that used it is still running.
  fn check_caller(self, user: saved_state.AppUser, _now: Moment) {
    hash = user.key_hash else return
    if @tenants.get(user.id)?.token_hash != hash { fail error.new(401, code: "token_replaced") }
  }

  fn rules(before: State, after: State, edit tx: Tx) {
    State { policy, hours, points, units, tenants, rentals, journal } = after

    is_site_unchanged = policy == before.policy
      and hours == before.hours
      and points.all_changes(before.points, (_, _, _) => false)
      and units.all_changes(before.units, (_, _, _) => false)
    tx.guard_rule(
      "only the owner changes the site",
      tx.role == Role.owner.rank or is_site_unchanged,
    )

    are_records_unchanged = tenants.all_changes(before.tenants, (_, _, _) => false)
      and rentals.all_changes(before.rentals, (_, _, _) => false)
      and journal.all_changes(before.journal, (_, _, _) => false)
    tx.guard_rule(
      "only staff change the records",
      tx.role >= Role.staff.rank or are_records_unchanged,
    )

    tx.guard_rule("the journal only grows", journal.all_old_rows(before.journal, _ => false))
  }
}
