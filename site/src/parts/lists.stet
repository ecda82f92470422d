// What the lists of an import and of a run of numbers are built from.
import ./browsing { Paged }

// It's left out if there's nothing to count. `label` names it in place of a long title.
pub view CountedSection(title: Str, count: Int, children: view(), label: Str? = none) {
  if count == 0 { return }

  <section aria-label={label else title}>
    <h2>"{title} ({count.with_commas()})"</h2>
    children()
  </section>
}

// A line or two for each item, in pages.
pub view PagedList<T: Owned + Copy>(items: List<T>, line: view(T)) {
  <Paged items={items}>
    view shown(page) {
      <ul class="list">
        for position, item in page key position {
          <li><div>line(item)</div></li>
        }
      </ul>
    }
  </Paged>
}

// A cell's text, with its own spaces and line breaks.
pub view AsWritten(children: view(), keeps_words_whole: Bool = false) {
  <span class="as-written" class.whole-words={keeps_words_whole}>children()</span>
}
