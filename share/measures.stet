// Lengths, money and shares, which are all exact to a hundredth, and how they're written.

pub type Feet = Decimal(2)
pub type Usd = Decimal(2)
pub type Percent = Decimal(2)

// A form shows the message that follows each `where`. The upper limits are far beyond any real
// road. They catch a slip of the finger, and keep every sum in range.
pub type Frontage = Feet where 0 < it <= 100_000, "Enter a frontage above 0, up to 100,000 feet."
pub type CostPerFoot = Usd where 0 < it <= 100_000, "Enter a cost above $0, up to $100,000."
pub type Share = Percent where 0 < it <= 100, "Enter a share above 0%, up to 100%."

// Returns what a lot pays if it's paved. Half a cent is rounded up.
pub fn charge(frontage: Frontage, cost_per_foot: CostPerFoot) -> Usd {
  claim -50 < result.units * 100 - frontage.units * cost_per_foot.units <= 50
  claim result >= 0

  Usd.units((frontage.units * cost_per_foot.units + 50) / 100)
}

expect [charge(100, 42.50), charge(80.25, 42.50), charge(0.01, 0.49)] == [4250, 3410.63, 0]

// This rounds down, so that a share that falls short is never shown as enough.
pub fn share_of(part: Feet, whole: Feet) -> Percent {
  claim if part >= 0 and whole > 0 {
    result.units * whole.units <= part.units * 10_000 < (result.units + 1) * whole.units
  }

  if whole == 0 { 0 } else { Percent.units(part.units * 10_000 / whole.units) }
}

expect [share_of(2, 3), share_of(599.99, 1000), share_of(0, 0)] == [66.66, 59.99, 0]

pub fn feet(length: Feet) -> Text { "{without_spare_zeros(length.units)} ft" }
pub fn percent(share: Percent) -> Text { "{without_spare_zeros(share.units)}%" }
pub fn dollars(amount: Usd) -> Text { "${with_two_decimals(amount.units)}" }

fn with_two_decimals(hundredths: Int) -> Text {
  "{(hundredths / 100).with_commas()}.{(hundredths % 100).zero_pad(2)}"
}

fn without_spare_zeros(hundredths: Int) -> Text {
  text = with_two_decimals(hundredths)
  Text(text.strip_suffix(".00") else text.strip_suffix("0") else text)
}

expect [feet(1200), feet(80.5), feet(0.05), feet(0)] == ["1,200 ft", "80.5 ft", "0.05 ft", "0 ft"]
expect [percent(60), percent(66.67)] == ["60%", "66.67%"]
expect [dollars(4200), dollars(0.5)] == ["$4,200.00", "$0.50"]
