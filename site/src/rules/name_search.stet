// Finds people, classes or subjects by name. Enter picks the first that's found, so the order
// matters.
import text_search
import ./names { is_same_name, name_contains, single_spaced }

// A name that's typed in full comes first. Then come those with a word that begins this way, so
// "an" finds Ann before Daniel. Otherwise they keep their order.
pub fn search_by_name<T: Copy + Owned>(typed: Str, items: [T], name_of: fn(T) -> Text) -> List<T> {
  part = single_spaced(typed)
  start = text_search.fold(part)
  items.filter(item => name_contains(name_of(item), part)).sorted_by(item => {
    name = single_spaced(name_of(item))
    (not is_same_name(name, part), not " {text_search.fold(name)}".contains(" {start}"))
  })
}
