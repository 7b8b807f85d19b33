// The quantities that are measured and totaled. All of them are exact decimals.

// What a monitor reports: a concentration in mg/m³, or a gas flow in m³/h.
pub type Level = Decimal(3) where 0 <= it <= 10_000_000

// A level that an operating hour can count.
pub type Positive = Level where it > 0

// A mass, to the gram.
pub type Kg = Decimal(3)

pub type Percent = Decimal(1) where 0 <= it <= 100
