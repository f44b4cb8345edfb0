// Rates and money, as people read them.

type Mills = Decimal(3)

pub fn mills(rate: Int) -> Text { "{Mills.units(rate)}" }

pub fn dollars(amount: Int) -> Text { "${amount.with_commas()}" }

// This is for sizing a drawing. No rate or sum of money is worked out from it.
pub fn percent_of(part: Int, whole: Int) -> F64 {
  if whole == 0 { 0.0 } else { F64(part) * 100.0 / F64(whole) }
}
