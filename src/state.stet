// The stored data, and the rules that every change to it follows.
part lookups

import error
import time { Date }
import zone { LocalTime }
import server/saved_state { Tx }
import server/store
import ./access { Role }
import ./account { Account }
import ./codes { Code, hash_pin }
import ./entries { Posting }
import ./hours { default_hours, Hours, Period }
import ./late_fee { default_late_fee, LateFee }
import ./locks { Action, LockReport }
import ./policy { default_policy, PastPolicy, Policy, Step }
import ./reach { Holding }
import ./site { Point, Unit }
import ./tenancy { Rental, Tenant }

pub data UnitIndexes { walk_order: store.Index<Int> }

pub UnitIndexes is store.Indexes<Text, Unit> {
  fn add_keys(edit self, _name: Text, unit: Unit) { @walk_order.add(unit.walk_order) }
}

pub data TenantIndexes { token: store.Index<Text> }

pub TenantIndexes is store.Indexes<Text, Tenant> {
  fn add_keys(edit self, _id: Text, tenant: Tenant) { @token.add_unique(tenant.token_hash) }
}

pub data RentalIndexes { tenant: store.Index<Text>, occupied_unit: store.Index<Text> }

pub RentalIndexes is store.Indexes<Text, Rental> {
  fn add_keys(edit self, _id: Text, rental: Rental) {
    @tenant.add(rental.tenant)
    if not rental.is_ended { @occupied_unit.add_unique(rental.unit) }
  }
}

// A posting's key is its rental and its position in that rental's journal.
pub data JournalIndexes { reference: store.Index<(Text, Text)> }

pub JournalIndexes is store.Indexes<(Text, Int), Posting> {
  fn add_keys(edit self, key: (Text, Int), posting: Posting) {
    @reference.add_unique((key.0, posting.reference))
  }
}

// A code's key is its tenant and its id. `own` and `lent` find a tenant's codes that aren't
// revoked.
pub data CodeIndexes {
  pin_hash: store.Index<Text>,
  own: store.Index<Text>,
  lent: store.Index<Text>,
}

pub CodeIndexes is store.Indexes<(Text, Text), Code> {
  fn add_keys(edit self, key: (Text, Text), code: Code) {
    @pin_hash.add_unique(code.pin_hash)
    if code.is_revoked { return }
    if code.loan is none { @own.add_unique(key.0) } else { @lent.add(key.0) }
  }
}

pub type State {
  pub policy: Policy = default_policy,
  pub past_policies: store.Table<Int, PastPolicy> = store.Table(),  // numbered from 0
  pub late_fee: LateFee = default_late_fee,
  pub hours: Hours = default_hours,
  pub points: store.Table<Text, Point> = store.Table(),
  pub units: store.Table<Text, Unit, store.InMemory, UnitIndexes> = store.Table(),
  pub tenants: store.Table<Text, Tenant, store.InMemory, TenantIndexes> = store.Table(),
  pub rentals: store.Table<Text, Rental, store.InMemory, RentalIndexes> = store.Table(),
  pub journal: store.Table<(Text, Int), Posting, store.InMemory, JournalIndexes> = store.Table(),
  pub codes: store.Table<(Text, Text), Code, store.InMemory, CodeIndexes> = store.Table(),
  pub lock_reports: store.Table<Text, LockReport> = store.Table(),  // by unit
}

pub State is store.Tables

pub const database = saved_state.Database<State>.new()

pub State is saved_state.Stored {
  // A tenant's token may be replaced while a request that used it is still running.
  fn check_caller(self, user: saved_state.AppUser, _now: Moment) {
    hash = user.key_hash else return
    if @tenants.get(user.id)?.token_hash != hash { fail error.new(401, code: "token_replaced") }
  }

  fn rules(before: State, after: State, edit tx: Tx) {
    State {
      policy,
      past_policies,
      late_fee,
      hours,
      points,
      units,
      tenants,
      rentals,
      journal,
      codes,
      lock_reports,
    } = after

    is_site_unchanged = policy == before.policy
      and past_policies.all_changes(before.past_policies, (_, _, _) => false)
      and late_fee == before.late_fee
      and hours == before.hours
      and points.all_changes(before.points, (_, _, _) => false)
      and units.all_changes(before.units, (_, _, _) => false)
    kept_site = tx.keeps_rule(
      "only the owner changes the site",
      tx.role == Role.owner.rank or is_site_unchanged,
    )
    proved require kept_site

    are_policies_kept = past_policies.all_old_rows(before.past_policies, _ => false)
      and (policy == before.policy
        or before.journal.size() == 0
        or past_policies.get(before.past_policies.size())?.policy == before.policy)
    kept_policies = tx.keeps_rule("a policy that has been in use is kept", are_policies_kept)
    proved require kept_policies

    are_accounts_unchanged = rentals.all_changes(before.rentals, (_, _, _) => false)
      and journal.all_changes(before.journal, (_, _, _) => false)
    is_only_billed = rentals.all_changes(before.rentals, (_, old_rental, rental) => {
      old_rental is some(was) and rental is some(now) and not was.is_ended and not now.is_ended
    })
      and journal.all_changes(before.journal, (_, _, posting) => {
        posting is some(row) and row.entry is :charge(_) and row.by == entries.biller
      })

    are_records_kept = tenants.all_changes(before.tenants, (_, _, _) => false)
      and lock_reports.all_changes(before.lock_reports, (_, _, _) => false)
      and (are_accounts_unchanged or (access.is_billing(tx) and is_only_billed))
    kept_records = tx.keeps_rule(
      "only staff change the records, but billing may charge a current rental",
      access.is_staff(tx) or are_records_kept,
    )
    proved require kept_records

    kept_journal =
      tx.keeps_rule("the journal only grows", journal.all_old_rows(before.journal, _ => false))
    proved require kept_journal

    is_journaled = rentals.all_changes(before.rentals, (id, old_rental, rental) => {
      old_rental is none
        or old_rental?.account == rental?.account
        or journal.count_under(id) > before.journal.count_under(id)
    })

    kept_is_journaled =
      tx.keeps_rule("an account changes only with an entry in its journal", is_journaled)
    proved require kept_is_journaled

    are_rentals_kept = rentals.all_changes(before.rentals, (_, old_rental, rental) => {
      now = rental else return false
      was = old_rental else return now.account == Account()
      now.tenant == was.tenant and now.unit == was.unit and (now.is_ended or not was.is_ended)
    })

    kept_rentals = tx.keeps_rule(
      "a rental begins with an empty account, keeps its tenant and unit, and ends for good",
      are_rentals_kept,
    )
    proved require kept_rentals

    are_months_kept = rentals.all_changes(before.rentals, (_, old_rental, rental) => {
      was = old_rental else return true
      rental is some(now) and now.keeps_months_of(was)
    })

    kept_months = tx.keeps_rule(
      "a rent that has begun keeps its first due date, and a month that was posted stays so",
      are_months_kept,
    )
    proved require kept_months

    only_own_codes = codes.all_changes(before.codes, ((tenant, _), _, _) => tenant == tx.user_id)
    kept_own_codes =
      tx.keeps_rule("a tenant changes only their own codes", access.is_staff(tx) or only_own_codes)
    proved require kept_own_codes

    are_codes_kept = codes.all_changes(before.codes, (_, old_code, code) => {
      was = old_code else return true
      code == Code { ..was, is_revoked: true }
    })

    kept_codes = tx.keeps_rule("a code changes only by being revoked", are_codes_kept)
    proved require kept_codes

    has_a_code = codes.all_changes(
      before.codes,
      ((tenant, _), _, _) => codes.count_by(it => it.own, tenant) == 1,
    )
      and tenants.all_changes(
        before.tenants,
        (tenant, _, _) => codes.count_by(it => it.own, tenant) == 1,
      )
    tx.guard_rule("every tenant has a code of their own", has_a_code)
    if not tx.skips_proof {
      proved require if before.has_own_codes() { after.has_own_codes() }
      proved require if before.has_rented_units() { after.has_rented_units() }
    }
  }
}

// Each tenant has a code of their own that isn't revoked.
spec fn State.has_own_codes(self) -> Bool {
  every tenant: Text {
    if @tenants.row(tenant) is not none {
      any key: (Text, Text) {
        @codes.row(key) is some(code)
          and key.0 == tenant
          and code.loan is none
          and not code.is_revoked
      }
    }
  }
}

// Each rental's unit exists, so there is a way to it.
spec fn State.has_rented_units(self) -> Bool {
  every id: Text {
    if @rentals.row(id) is some(rental) { @units.row(rental.unit) is not none }
  }
}

pub proof fn new_state_is_valid() {
  claim State {}.has_own_codes() and State {}.has_rented_units()
}
