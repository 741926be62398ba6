import extra/data_table { Query }
import ../rules/names { with_plain_spaces }

// A table splits its search into words, but only at some kinds of space.
pub fn with_plain_search(query: Query) -> Query {
  Query { ..query, search: with_plain_spaces(query.search) }
}
