// Reading the names that a teacher types, and telling them apart.
import calls
import unicode
import ../share/plan { max_students }
import ./state { Name, Student }

pub fn read_names(text: Str) -> List<Name> {
  // A row that's pasted from a spreadsheet has tabs between its parts.
  lines = text.lines().map(line => unicode.trim(line).words().list().join(" "))
  names = lines.filter(line => not comparable(line).is_empty())
  if names.is_empty() {
    fail calls.invalid("Enter at least one name.", field: "names")
  }

  if names.size > max_students { fail too_many() }
  names.map(
    name => Name.of(name)
      else fail calls.invalid("Put one name on each line, of up to 100 characters.", field: "names")
  )
}

pub fn too_many() -> calls.CallError {
  calls.invalid("A class can have up to {max_students} students.", field: "names")
}

// Classmates choose each other by name, so they have to be able to tell two students apart.
pub fn check_name_is_free(others: Map<Text, Student>, name: Str, field: Str? = none) {
  key = comparable(name)
  if others.any((_, other) => comparable(other.name) == key) {
    fail calls.invalid("Two students would be called {name}. Add an initial to one.", field: field)
  }
}

// Two names are the same if a classmate couldn't tell them apart. On a screen, some characters draw
// nothing, and any run of spaces looks like one. An accent does show, so Rene and René differ here,
// though `name_order.key` sets accents aside, to put them where a reader would look for them.
fn comparable(name: Str) -> Text {
  var shown = ""
  for it in name.chars {
    is_invisible = unicode.is_default_ignorable(it) or unicode.category(it) is :control
    if it.is_space() or not is_invisible { shown.push_char(it) }
  }

  unicode.words(unicode.name_key(shown)).join(" ")
}
