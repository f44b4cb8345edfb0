// What counts as a name. The forms, Open and the county's own conditions all go by this.
import unicode

pub fn is_blank(name: Str) -> Bool { unicode.trim(name).is_empty() }

// Two names are the same if they differ only in case, in spaces at their ends, or in how an accent
// was typed.
pub fn key_of(name: Str) -> Text { unicode.name_key(name) }

pub fn is_free(name: Str, taken: [Text]) -> Bool {
  wanted = key_of(name)
  not is_blank(name) and taken.all(other => key_of(other) != wanted)
}

// Gives each blank or repeated name a number, and leaves the others as they are.
pub fn mended(names: [Text], stand_in: Str) -> List<Text> {
  var given = List<Text>()
  for name in names {
    var choice = copy name, number = 1
    if not is_free(name, given) {
      stem = if is_blank(name) { stand_in } else { unicode.trim(name) }
      while not (is_free(choice, given) and is_free(choice, names)) {
        number += 1
        choice = "{stem} {number}"
      }
    }

    given.push(choice)
  }

  given
}
