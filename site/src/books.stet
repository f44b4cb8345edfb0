// The whole county's accounts. The totals, the table of rates and the spreadsheet are all made
// from these.
import ./accounts { Account }
import ./county { max_areas, max_districts, max_request }
import ./cuts { Schedule }

pub data Books {
  accounts: List<Account>,
  requested: Int,
  levied: Int,
  lost_to_rounding: Int,
  untaxed: Int,
  lost_to_cuts: Int,
  given_back: Int,
  bill_rounding: Int,
}

pub fn of(schedule: Schedule) -> Books {
  claim never panics
  claim result.accounts.size == schedule.county.districts.size
  claim every at in 0..result.accounts.size {
    identical(result.accounts[at], accounts.account(schedule, at))
  }

  claim result.requested == schedule.county.districts.sum(district => district.request)
  claim result.levied == result.accounts.sum(it => it.levied)
  claim result.lost_to_rounding == result.accounts.sum(it => it.lost_to_rounding)
  claim result.untaxed == result.accounts.sum(it => it.untaxed)
  claim result.lost_to_cuts == result.accounts.sum(it => it.lost_to_cuts)
  claim result.given_back == result.accounts.sum(it => it.given_back)
  claim result.bill_rounding == result.accounts.sum(it => it.bill_rounding)

  // No dollar that was requested goes missing from the totals, or is counted twice.
  claim result.requested + result.given_back + result.bill_rounding
    == result.levied + result.lost_to_rounding + result.untaxed + result.lost_to_cuts

  // The county levies no more than its districts requested.
  claim 0 <= result.levied <= result.requested

  all = accounts.all(schedule)
  Books {
    accounts: all,
    requested: total(all, it => it.district.request),
    levied: total(all, it => it.levied),
    lost_to_rounding: total(all, it => it.lost_to_rounding),
    untaxed: total(all, it => it.untaxed),
    lost_to_cuts: total(all, it => it.lost_to_cuts),
    given_back: total(all, it => it.given_back),
    bill_rounding: total(all, it => it.bill_rounding),
  }
}

// No figure in an account is larger than a request, so a column of them can't overflow.
fn total(all: [Account], figure: fn(Account) -> Int) -> Int {
  proved require all.size <= max_districts
  proved require every it in all { -max_request <= figure(it) <= max_request }
  claim never panics
  claim result == all.sum(figure)

  var sum = 0
  for it in all { sum += figure(it) }

  sum
}

// What each cut cost the district, with a zero for one that left it alone.
pub fn lost_by_cut(account: Account, cut_count: Size) -> List<Int> {
  proved require every loss in account.losses { 1 <= loss.cut <= cut_count and loss.dollars >= 0 }
  proved require account.losses.sum(loss => loss.dollars) <= max_request and cut_count <= max_areas
  claim never panics
  claim result.size == cut_count and result.sum() == account.losses.sum(loss => loss.dollars)
  claim every n in 0..cut_count {
    result[n] == account.losses.sum(loss => if loss.cut == n + 1 { loss.dollars } else { 0 })
  }

  var dollars = List.filled(cut_count, 0)
  for loss in account.losses { dollars[loss.cut - 1] += loss.dollars }
  dollars
}
