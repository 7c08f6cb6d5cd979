// Tenants, and what they rent.
import error
import time { Date }
import ./account { Account }
import ./entries { Charge }
import ./policy { Step }
import ./rent { Rent }

pub type Name = Text where not it.is_blank() and it.size <= 200, "must have 1 to 200 bytes"

// `token_hash` is the hash of the token that the tenant calls the service with.
pub data Tenant { name: Name, token_hash: Text }

// One tenant's hire of one unit. It's kept after it has ended, since money may still be owed.
pub data Rental {
  tenant: Text,
  unit: Text,
  is_ended: Bool = false,
  account: Account,
  rent: Rent? = none,
}

pub fn Rental.check_not_ended(self) {
  if @is_ended {
    fail error.conflict("That rental has ended.", code: "rental_ended")
  }
}

pub fn Rental.is_under(self, step: Step, today: Date) -> Bool {
  not @is_ended and @account.is_under(step, today)
}

// Whether no month that `was` had posted could be posted again.
pub fn Rental.keeps_months_of(self, was: Rental) -> Bool {
  earlier = was.rent else return true
  now = @rent else return false
  earlier.months_posted == 0
    or (now.first == earlier.first and now.months_posted >= earlier.months_posted)
}

// Returns the first rent that hasn't been posted, if one is coming.
pub fn Rental.next_rent(self) -> Charge? {
  if @is_ended { none } else { (try @rent).next() }
}
