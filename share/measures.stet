// The quantities that people enter, and how they're written. Each is an exact decimal, so no depth
// is ever rounded. A form shows the message that follows each `where`.

// A place along the river, as its kilometer boards give it.
pub type Kilometer = Decimal(1)

pub type RiverKilometer = Kilometer where 0 <= it <= 9_999.9, "Enter a kilometer from 0 to 9999.9."
