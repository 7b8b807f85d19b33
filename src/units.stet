// The quantities that are measured and totaled. All of them are exact decimals.

// What a monitor reports: a concentration in mg/m³, or a gas flow in m³/h.
pub type Level = Decimal(3) where 0 <= it <= 10_000_000

// A level that an operating hour can count.
pub type Positive = Level where it > 0

// A mass, to the gram.
pub type Kg = Decimal(3)

pub type Percent = Decimal(1) where 0 <= it <= 100

// What a running boiler gives off in an hour. The top is what the highest levels come to.
pub type HourlyKg = Kg where 0 < it <= 100_000_000

// mg/m³ times m³/h, rounded up to the gram, so that a running boiler never counts as zero.
pub fn hourly_kg(concentration: Positive, flow: Positive) -> HourlyKg {
  claim (result.units - 1) * 1_000_000_000
    < concentration.units * flow.units
    <= result.units * 1_000_000_000

  grams = concentration.units.mul_div(flow.units, 1_000_000_000, :up)
    else panic("the levels' ranges keep this small")
  Kg.units(grams)
}

expect hourly_kg(250, 80_000) == 20
expect hourly_kg(0.001, 0.001) == 0.001
expect hourly_kg(10_000_000, 10_000_000) == 100_000_000
