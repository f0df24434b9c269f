// The amounts and names that a sale is written in. Each has its range tested as it's read.
import ./spelling

pub type Usd = Decimal(2)
pub type Money = Usd where it >= 0, "can't be negative"

// Dollars for one kilogram.
pub type Price = Usd where it >= 0.01, "must be at least 0.01"

// A percentage of what the tea costs.
pub type Rate = Decimal(2) where 0 <= it <= 100, "must be from 0 to 100"

pub type Amount = Int where it >= 0
pub type Count = Int where it >= 1, "must be at least 1"
pub type Name = Text where it.chars.any(spelling.is_visible), "can't be blank"
