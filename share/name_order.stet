// The one order of names, for every screen and every language.
import text_search
import unicode

// Capitals make no difference, and accents do only between names that are otherwise the same, so
// that Émile is found under E. This only sorts. Whether two names count as the same is another
// question, which `comparable` in src/student_names.stet answers by how they look.
pub fn key(name: Str) -> (Text, Text) {
  accented = unicode.fold_simple(unicode.trim(name))
  (text_search.fold(accented), accented)
}

// A data table would sort names by the browser's rules, so its column of names sorts by a rank.
// That's text, since a column of numbers is drawn as one.
pub fn ranked<T: Copy + Owned>(in_order: [T]) -> List<(Text, T)> {
  List.filled_by(in_order.size, position => (position.zero_pad(9), copy in_order[position]))
}

// Where those students are on a class list. That's in order of name, so sorting by these is too.
pub fn positions<T>(ids: [Text], class_list: [T], id_of: fn(T) -> Str) -> List<Int> {
  ids.filter_map(id => class_list.find_where(student => id_of(student) == id))
}
