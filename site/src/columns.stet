// Which of a county's areas a strip of the chart holds, and how a line is clipped to them.

// The first column has the area at position `from`. The last strip may have columns left empty.
pub data Columns { from: Size, count: Size }

// The part of a line that's in a strip, by its columns. It may come in from an earlier strip, and
// go on to a later one.
pub data Stretch { first: Int, span: Int, comes_in: Bool, goes_on: Bool }

pub fn Columns.end(self) -> Int { @from + @count }

// Whether the area at this position is in the strip.
pub fn Columns.has(self, at: Size) -> Bool { @from <= at < @end() }

pub fn Columns.column_of(self, at: Size) -> Int { at - @from }

// Clips the line through the areas at these positions, which are in order.
pub fn Columns.stretch_of(self, stops: [Size]) -> Stretch? {
  (first, last) = (try stops.first(), try stops.last())
  (start, end) = (max(first, @from), min(last + 1, @end()))
  if start >= end { return none }
  Stretch {
    first: @column_of(start),
    span: end - start,
    comes_in: first < start,
    goes_on: last >= end,
  }
}
