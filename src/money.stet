// Amounts of money, which are exact to the cent.
pub type Money = Decimal(2)
pub type Price = Money where it >= 0, "can't be negative"
