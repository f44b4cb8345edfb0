// Splits a whole number of units in proportion to some weights, by the largest remainder.

// Whether each share is less than one unit from its exact part of what was shared.
pub spec fn is_proportional(shares: [Int], weights: [Int]) -> Bool {
  shares.size == weights.size and every i in 0..weights.size {
    error = shares.sum() * weights[i] - shares[i] * weights.sum()
    weights.sum() == 0 or -weights.sum() < error < weights.sum()
  }
}

// How far a share is below its exact part, in parts of which a unit has `weights.sum()`.
pub spec fn shortfall(shares: [Int], weights: [Int], at: Int) -> Int {
  require shares.size == weights.size and 0 <= at < weights.size

  shares.sum() * weights[at] - shares[at] * weights.sum()
}

// No share has a spare unit that another, with a larger remainder, or an equal and earlier one,
// lacks.
pub spec fn favors_largest_remainders(shares: [Int], weights: [Int]) -> Bool {
  shares.size == weights.size and every i in 0..weights.size, j in 0..weights.size {
    remainder = shortfall(shares, weights, i) + weights.sum()
    other = shortfall(shares, weights, j)
    weights.sum() == 0 or other < remainder or (other == remainder and i < j)
  }
}

// Each share is first rounded down. The units that are left go one at a time to whichever share is
// furthest short of its exact part, and to the earliest if there's a tie.
pub fn split(amount: Int, weights: [Int]) -> List<Int> {
  proved require every weight in weights { weight >= 0 }
  proved require 0 < amount <= weights.sum() <= Int.max_value()
  claim never panics
  claim result.size == weights.size and result.sum() == amount
  claim every i in 0..weights.size { 0 <= result[i] <= weights[i] }
  claim is_proportional(result, weights)
  claim favors_largest_remainders(result, weights)

  whole = total(weights)

  // A shortfall is counted in parts, of which a unit has `whole`.
  var shares = List<Int>(), shortfalls = List<Int>()
  for at, weight in weights {
    invariant shares.size == at and shortfalls.size == at
    invariant shortfalls.sum() == amount * weights[..at].sum() - shares.sum() * whole

    exact = i128(amount) * weight
    shares.push(Int(exact / whole))
    shortfalls.push(Int(exact % whole))
  }

  prove shares.sum() <= amount
  for shared in total(shares)..amount {
    invariant shares.sum() == shared and shortfalls.sum() == (amount - shared) * whole
    invariant every i in 0..weights.size {
      shortfalls[i] == amount * weights[i] - shares[i] * whole and -whole < shortfalls[i] < whole
    }

    invariant every i in 0..weights.size, j in 0..weights.size {
      shortfalls[j] < shortfalls[i] + whole or (shortfalls[j] == shortfalls[i] + whole and i < j)
    }

    neediest = position_of_largest(shortfalls)

    // While a unit is left some share is still short, so none is rounded up twice.
    prove shortfalls[neediest] > 0
    shares[neediest] += 1
    shortfalls[neediest] -= whole
  }

  shares
}

// If several are the largest, this is the first of them.
pub fn position_of_largest(numbers: [Int]) -> Size {
  proved require not numbers.is_empty()
  claim result < numbers.size
  claim every number in numbers { number <= numbers[result] }
  claim every i in 0..result { numbers[i] < numbers[result] }

  var best: Size = 0
  for at, number in numbers {
    if number > numbers[best] { best = at }
  }

  best
}

// Amounts that aren't negative can't overflow on the way to a sum that fits.
pub fn total(amounts: [Int]) -> Int {
  proved require every amount in amounts { amount >= 0 }
  proved require amounts.sum() <= Int.max_value()
  claim never panics
  claim result == amounts.sum()

  amounts.sum()
}
