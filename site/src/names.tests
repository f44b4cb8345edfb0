test "a name is taken whatever its case, its outer spaces or the way that its accent was typed" {
  expect not is_free(each("ÉCOLE", " école\u{a0}", "e\u{301}cole"), ["Parks", "École"])
  expect is_free(each("Ecole", "École 2"), ["Parks", "École"])
}

test "spaces alone aren't a name" { expect not is_free(each("", " \t", "\u{a0}\u{3000}"), []) }

test "mending changes only the blank and repeated names, and takes no name that comes later" {
  expect mended(["North", "north ", "", "North 2", "NORTH"], "Area")
    == ["North", "north 3", "Area 2", "North 2", "NORTH 4"]
}

test "every mended name is one that a form would take" (picks: List<Pick>) {
  choices: List<Text> = ["", " ", "A", "a ", "A 2", "Area 2"]
  given = mended(picks.map(at => choices[at]), "Area")
  expect given.size == picks.size
  for at, name in given { expect is_free(name, given[..at]) }
}

type Pick = Int where 0 <= it < 6
