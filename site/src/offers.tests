import ./county { County }
import ./examples
import ./fixtures { Sketch, billed, giving }

test "the example is offered $765,000, but only while giving back is off" {
  example = examples.alder_county()
  expect of(cuts.schedule(example)) == Offer { given_back: 765_000, gain: 765_000, falls: [] }
  expect of(cuts.schedule(giving(example))) is none
}

test "without bill rounding, the county gains just what's offered, and no rate falls" (
  sketch: Sketch,
) {
  told = of(cuts.schedule(sketch.county())) else return
  expect told.gain == told.given_back and told.falls.is_empty()
}

test "bill rounding doesn't change the sum that's offered" (sketch: Sketch, gives_back: Bool) {
  county = County { ..sketch.county(), gives_back }
  expect of(cuts.schedule(billed(county)))?.given_back == of(cuts.schedule(county))?.given_back
}
