// Rates and money, as people read them.

type Mills = Decimal(3)

pub fn mills(rate: Int) -> Text { "{Mills.units(rate)}" }

pub fn dollars(amount: Int) -> Text { "${amount.with_commas()}" }

pub fn signed_dollars(amount: Int) -> Text {
  sign = if amount > 0 { "+" } else if amount < 0 { "−" } else { "" }
  "{sign}{dollars(amount.abs())}"
}

// This is for sizing a drawing. No rate or sum of money is worked out from it.
pub fn percent_of(part: Int, whole: Int) -> F64 {
  if whole == 0 { 0.0 } else { F64(part) * 100.0 / F64(whole) }
}
