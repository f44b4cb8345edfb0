// The figures that Final rates gives for each district. The table's columns and the totals above it
// are both drawn from this one list.
import ./accounts { Account }
import ./books { Books }
import ./county { County }

// How a figure is written, and whether it's colored.
pub type Style = rate | final_rate | protected_rate | dollars | minor_loss | loss | gain | change

// `field` is where an account keeps the figure, which is what the table sorts by. Every gain and
// loss is here, so that a row adds up as it's shown.
pub table Figure   | heading: Str          | field: Str                | style: Style {
  requested_rate   | "Requested mills"     | "requested_rate"          | :rate
  final_rate       | "Final mills"         | "final_rate"              | :final_rate
  protected_rate   | "Protected mills"     | "district.protected_rate" | :protected_rate
  request          | "Requested"           | "district.request"        | :dollars
  lost_to_rounding | "Lost to rounding"    | "lost_to_rounding"        | :minor_loss
  untaxed          | "No territory to tax" | "untaxed"                 | :minor_loss
  lost_to_cuts     | "Lost to cuts"        | "lost_to_cuts"            | :loss
  given_back       | "Given back"          | "given_back"              | :gain
  bill_rounding    | "Bill rounding"       | "bill_rounding"           | :change
  levied           | "Levied"              | "levied"                  | :dollars
}

pub fn shown(county: County, final: Books) -> List<Figure> {
  Figure.all.filter(figure => match figure {
    :untaxed => final.untaxed > 0
    :bill_rounding => county.rounds_rates
    else => true
  })
}

pub fn Figure.amount_in(self, account: Account) -> Int {
  match self {
    :requested_rate => account.requested_rate
    :final_rate => account.final_rate
    :protected_rate => account.district.protected_rate
    :request => account.district.request
    :lost_to_rounding => account.lost_to_rounding
    :untaxed => account.untaxed
    :lost_to_cuts => account.lost_to_cuts
    :given_back => account.given_back
    :bill_rounding => account.bill_rounding
    :levied => account.levied
  }
}

// The totals are read from the books, and not added up here, since those are proved to balance.
pub fn Figure.total_in(self, final: Books) -> Int? {
  match self {
    :requested_rate | :final_rate | :protected_rate => none
    :request => final.requested
    :lost_to_rounding => final.lost_to_rounding
    :untaxed => final.untaxed
    :lost_to_cuts => final.lost_to_cuts
    :given_back => final.given_back
    :bill_rounding => final.bill_rounding
    :levied => final.levied
  }
}
