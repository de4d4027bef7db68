// Amounts of money, which are exact to the cent.
pub type Money = Decimal(2)
pub type Price = Money where it >= 0, "can't be negative"

// Sums are kept in cents, in a type so wide that only the final figure can be too large.
pub type Cents = i128

pub data AmountTooLarge {}

pub fn from_cents(cents: Cents) -> Money { Money.units(Int.of(cents) else fail AmountTooLarge {}) }

// A number of kegs, and the amounts on them.
pub data Line { kegs: Size, amount: Money }

// A Line that's still being added up.
pub data Tally { kegs: Size = 0, cents: Cents = 0 }

pub fn Tally.add(edit self, price: Price) {
  @kegs += 1
  @cents += price.units
}

pub fn Tally.plus(self, other: Tally) -> Tally {
  Tally { kegs: @kegs + other.kegs, cents: @cents + other.cents }
}

pub fn Tally.line(self) -> Line { Line { kegs: @kegs, amount: from_cents(@cents) } }
