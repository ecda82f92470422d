// Pasted text brings odd spaces and invisible characters. Whatever matches a kind or a bed starts
// from `tidy`, so that the trays and the page agree about them.
import unicode

// Drops the invisible characters, and leaves just one plain space between words.
pub fn tidy(text: Str) -> Text {
  visible = unicode.split_where(text, unicode.is_default_ignorable).join("")
  unicode.words(visible).join(" ")
}
