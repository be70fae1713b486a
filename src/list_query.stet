// What someone has asked to see of a long list.
import calls
import text_search
import extra/data_table { Query, Sort }

// Reading a query takes time that grows with the square of its length. This leaves room to search
// for the longest note.
const most_bytes = 4000

pub data Asked { words: List<Text>, ticked: List<Text>, order: Sort }

// `filtered` is the column that has a filter.
pub fn read(query: Query, filtered: Str, default_sort: Str = "") -> Asked {
  claim succeeds == (query.search.size + query.filter.size + query.sort.size <= 4000)

  if query.search.size + query.filter.size + query.sort.size > most_bytes {
    fail calls.invalid("That search is too long.")
  }

  Asked {
    words: query.search_words(),
    ticked: query.filter_values(filtered),
    order: query.order(default_sort),
  }
}

// A number has to match a whole run of digits, or badge 1 would bring up Dock 12.
pub fn has_word(text: Str, word: Str) -> Bool {
  if not word.bytes.all(c => c.is_digit()) { return text_search.contains(text, word) }
  text_search.find_all(text, word).any(span => {
    text.bytes[..span.start].last()?.is_digit() != true
      and text.bytes.get(span.end)?.is_digit() != true
  })
}
