// Searching a long list, and showing it a page at a time.
import text_search
import extra/data_table { Query }
import extra/data_table/pagination { Pagination }
import ../../../share/fossils { Fossil }
import ../../../share/names

const page_size = 24

// Each word of the search has to be somewhere in the text.
pub fn matches(text: Str, search: Str) -> Bool {
  tidy_text = names.tidy(text)
  names.tidy(search).words().all(word => text_search.contains(tidy_text, word))
}

pub fn fossil_matches(fossil: Fossil, search: Str) -> Bool {
  matches("{fossil.kind} {fossil.bed}", search)
}

// The same for a table, which does its own matching, and whose rows have to be tidied too. Its box
// shows this search, so a space that has just been typed has to stay.
pub fn with_tidy_search(query: Query) -> Query {
  Query { ..query, search: names.tidy_while_typing(query.search) }
}

pub view SearchBox(edit search: Text) {
  label = "Find a kind or a bed"

  <input class="search" type="search" aria-label={label} placeholder={label} value={edit @search}/>
}

// Gives `shown` one page of the items. If there's a search, make that its key, so it starts over.
pub view Paged<T: Owned + Copy>(items: List<T>, shown: view([T])) {
  var chosen = 1
  live page_count = max(1, items.size.ceil_div(page_size))
  live page = min(@chosen, @page_count)
  live start = (@page - 1) * page_size

  shown(items[@start..min(items.size, @start + page_size)])
  if @page_count > 1 {
    <Pagination page={@page} page_count={@page_count} on.change={@chosen = value}/>
  }
}
