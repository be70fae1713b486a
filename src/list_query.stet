// What someone has asked to see of a long list.
import extra/data_table { Query, Sort }

pub data Asked { words: List<Text>, ticked: List<Text>, order: Sort }

// `filtered` is the column that has a filter.
pub fn read(query: Query, filtered: Str, default_sort: Str = "") -> Asked {
  claim succeeds == (query.search.size + query.filter.size + query.sort.size <= 4000)

  Asked {
    words: query.search_words(),
    ticked: query.filter_values(filtered),
    order: query.order(default_sort),
  }
}
