// Counts one product's readings as their sum, their peak or their distinct users.
pub module
must only panic explicitly

import csv
import time
import ./amounts { Quantity }

// Names and user ids are compared exactly, so "Ann" and "ann" are different.
pub type Name = Text where not it.is_blank(), "can't be blank"

pub type Meter =
  | sum             // All the readings, added up.
  | peak            // The largest single reading.
  | distinct_users  // How many different users have a reading above 0.

// Only a meter of distinct users needs to know the user.
pub data Reading { date: time.Date, product: Name, quantity: Quantity, user: Name? = none }
pub Reading is csv.Csv

pub table TallyError | message: Str {
  no_user            | "the product counts distinct users, so the reading needs a user"
  sum_too_large      | "the product's readings add up to more than can be counted"
}

// A meter's running count. It doesn't keep the readings, so there can be any number of them.
pub type Tally = sum(Quantity) | peak(Quantity) | distinct_users(Set<Text>)

pub fn Tally.new(meter: Meter) -> Tally {
  claim result.counts(meter, [])

  match meter {
    :sum => :sum(0)
    :peak => :peak(0)
    :distinct_users => :distinct_users(Set())
  }
}

pub fn Tally.add(edit self, reading: Reading) fails TallyError {
  claim every meter: Meter, earlier: List<Reading> {
    if succeeds and (old self).counts(meter, earlier) { @counts(meter, earlier + [reading]) }
  }

  claim if fails { identical(self, old self) }
  claim fails == match old self {
    :sum(total) => total + reading.quantity > Int.max_value()
    :peak(_) => false
    :distinct_users(_) => reading.user is none
  }

  match edit self {
    :sum(total) => total = total.checked_add(reading.quantity) else fail TallyError.sum_too_large
    :peak(highest) => highest = max(highest, reading.quantity)
    :distinct_users(users) => {
      user = reading.user else fail TallyError.no_user
      if reading.quantity > 0 { users.add(user) }
    }
  }
}

pub fn Tally.used(self) -> Quantity {
  match self {
    :sum(units) | :peak(units) => units
    :distinct_users(users) => users.size
  }
}

// Whether this is what the meter makes of these readings.
pub spec fn Tally.counts(self, meter: Meter, readings: [Reading]) -> Bool {
  match self {
    :sum(total) => meter is :sum and total == readings.sum(reading => reading.quantity)
    :peak(highest) => meter is :peak
      and readings.all(reading => reading.quantity <= highest)
      and (highest == 0 or readings.any(reading => reading.quantity == highest))
    :distinct_users(users) => meter is :distinct_users and every user: Text {
      users.has(user) == readings.any(reading => reading.user == user and reading.quantity > 0)
    }
  }
}
