// Decides who gives up what in one area, by climbing the priorities from the lowest.
// Each list here has an item for each district.
import ./county { Priority, lowest_priority }
import ./shares

// The amounts that belong to one priority, with a zero in place of each of the others.
pub spec fn rung(amounts: [Int], priorities: [Priority], priority: Int) -> [Int] {
  require amounts.size == priorities.size

  range_list(0, amounts.size).map(i => if priorities[i] == priority { amounts[i] } else { 0 })
}

// Returns how much of its charge each district gives up, so that together they give up `excess`.
pub fn trims(excess: Int, charges: [Int], priorities: [Priority]) -> List<Int> {
  require charges.size == priorities.size
  proved require every charge in charges { charge >= 0 }
  proved require 0 < excess <= charges.sum() <= Int.max_value()
  claim never panics
  claim result.size == charges.size and result.sum() == excess
  claim every i in 0..charges.size { 0 <= result[i] <= charges[i] }
  claim every high in 0..charges.size {
    every low in 0..charges.size {
      if result[high] > 0 and priorities[high] < priorities[low] { result[low] == charges[low] }
    }
  }

  claim every priority: Priority {
    shares.is_proportional(rung(result, priorities, priority), rung(charges, priorities, priority))
  }

  claim every priority: Priority {
    shares.favors_largest_remainders(
      rung(result, priorities, priority),
      rung(charges, priorities, priority),
    )
  }

  var given = List.filled(charges.size, 0), priority = lowest_priority
  loop {
    invariant every i in 0..charges.size {
      given[i] == if priorities[i] > priority { charges[i] } else { 0 }
    }

    decreases priority

    // The climb can't pass priority 1, since all the charges together cover the excess.
    prove if priority == 0 { given == charges }
    owed = excess - shares.total(given)
    at_stake = charges_at(priority, charges, priorities)
    if shares.total(at_stake) >= owed { return added(given, shares.split(owed, at_stake)) }
    given = added(given, at_stake)
    priority -= 1
  }
}

fn charges_at(priority: Int, charges: [Int], priorities: [Priority]) -> List<Int> {
  require charges.size == priorities.size
  claim result == rung(charges, priorities, priority)

  List.filled_by(charges.size, i => if priorities[i] == priority { charges[i] } else { 0 })
}

pub fn added(first: [Int], second: [Int]) -> List<Int> {
  require first.size == second.size
  proved require every i in 0..first.size { 0 <= first[i] + second[i] <= Int.max_value() }
  claim never panics
  claim result.size == first.size and result.sum() == first.sum() + second.sum()
  claim every i in 0..result.size { result[i] == first[i] + second[i] }

  List.filled_by(first.size, i => first[i] + second[i])
}

pub fn less(first: [Int], second: [Int]) -> List<Int> {
  require first.size == second.size
  proved require every i in 0..first.size { 0 <= second[i] <= first[i] }
  claim never panics
  claim result.size == first.size and result.sum() == first.sum() - second.sum()
  claim every i in 0..result.size { result[i] == first[i] - second[i] }

  List.filled_by(first.size, i => first[i] - second[i])
}

// If two lists add up to a third item by item, so do their sums.
pub proof fn sums_add(first: [Int], second: [Int], both: [Int]) {
  require first.size == both.size and second.size == both.size
  require every i in 0..both.size { both[i] == first[i] + second[i] }
  claim both.sum() == first.sum() + second.sum()

  if both.size > 0 { sums_add(first[1..], second[1..], both[1..]) }
}
