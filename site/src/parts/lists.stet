// What the lists of an import and of a run of numbers are built from.
import fields
import extra/data_table { Query }
import ./browsing { Paged }

// It's left out if there's nothing to count. `label` names it in place of a long title.
pub view CountedSection(title: Str, count: Int, children: view(), label: Str? = none) {
  if count == 0 { return }

  <section aria-label={label else title}>
    <h2>"{title} ({count.with_commas()})"</h2>
    children()
  </section>
}

// A line or two for each item, in pages.
pub view PagedList<T: Owned + Copy>(items: List<T>, line: view(T)) {
  <Paged items={items}>
    view shown(page) {
      <ul class="list">
        for position, item in page key position {
          <li><div>line(item)</div></li>
        }
      </ul>
    }
  </Paged>
}

// A table is put in pages by extra/data_table, and not by `Paged`. So this is just its buttons,
// which are left out if all the rows fit on a page of the usual size.
pub view TablePager<T: fields.Fields + Owned + Copy>(table: data_table.table<T>, pages_of: Str) {
  if table.records.size > Query {}.page_size {
    <data_table.Footer table={table} label="Pages of {pages_of}"/>
  }
}

// A cell's text, with its own spaces and line breaks.
pub view AsWritten(children: view(), keeps_words_whole: Bool = false) {
  <span class="as-written" class.whole-words={keeps_words_whole}>children()</span>
}
