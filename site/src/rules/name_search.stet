// Finds people, classes or subjects by name. Enter picks the first that's found, so the order
// matters.
import text_search
import ./school { is_same_name }

// A name that's typed in full comes first. Then come those with a word that begins this way, so
// "an" finds Ann before Daniel. Otherwise they keep their order.
pub fn named<T: Copy + Owned>(typed: Str, items: [T], name_of: fn(T) -> Text) -> List<T> {
  part = typed.trim()
  start = text_search.fold(part)
  items.filter(item => text_search.contains(name_of(item), part)).sorted_by(item => {
    name = name_of(item)
    (not is_same_name(name, part), not " {text_search.fold(name)}".contains(" {start}"))
  })
}
