// Tells what turning on giving back would do.
import ./county { County }
import ./figures { dollars, mills }
import ./offers { Offer }

pub view OfferNote(county: County, offer: Offer) {
  <div class="note offer">
    <strong>"{dollars(offer.given_back)} could be given back. "</strong>
    if county.rounds_rates {
      "After bill rounding, the county would levy {more_or_less(offer.gain)}. "
      for fall in offer.falls {
        name = county.districts[fall.at].name
        "{name} would fall from {mills(fall.now)} to {mills(fall.then)}. "
      }
    }
    "To do that, turn on “Give back unused room” in Districts and rules."
  </div>
}

fn more_or_less(gain: Int) -> Text {
  if gain == 0 { return "the same" }
  if gain > 0 { "{dollars(gain)} more" } else { "{dollars(-gain)} less" }
}
