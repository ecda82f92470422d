// Pasted text brings odd spaces and invisible characters. Whatever matches a kind or a bed starts
// from `tidy`, so that the trays and the page agree about them.
import unicode

// Drops the invisible characters, and leaves just one plain space between words.
pub fn tidy(text: Str) -> Text { unicode.words(visible_part(text)).join(" ") }

// The same for text that's still being typed, so each space stays, as a plain one.
pub fn tidy_while_typing(text: Str) -> Text {
  unicode.split_where(visible_part(text), it => it.is_space()).join(" ")
}

fn visible_part(text: Str) -> Text {
  unicode.split_where(text, unicode.is_default_ignorable).join("")
}

// Whether it has anything but spaces and invisible characters.
pub fn is_visible(name: Str) -> Bool { not tidy(name).is_empty() }

// A name as it goes among other text, whose direction it then can't change. A `<bdi>` wouldn't do,
// since a name can break out of one, and a dialog or a notice takes only text.
pub fn isolated(name: Str) -> Text {
  plain = unicode.split_where(name, sets_direction).join("")
  line = unicode.split_where(plain, ends_paragraph).join(" ")
  if line.chars.any(is_right_to_left) { "\u{2068}{line}\u{2069}" } else { line }
}

pub fn kind_and_bed(kind: Str, bed: Str) -> Text { "{isolated(kind)}, {isolated(bed)}" }

// Unicode's embeddings, overrides and isolates.
fn sets_direction(c: Char) -> Bool { c is '\u{202a}'..='\u{202e}' | '\u{2066}'..='\u{2069}' }

// Any of these would end an isolate too.
fn ends_paragraph(c: Char) -> Bool {
  c is '\n' | '\r' | '\u{1c}'..='\u{1e}' | '\u{85}' | '\u{2029}'
}

// The right-to-left mark, and the blocks that Unicode keeps for such scripts.
fn is_right_to_left(c: Char) -> Bool {
  c is '\u{200f}' | '\u{590}'..='\u{8ff}' | '\u{fb1d}'..='\u{fdff}' | '\u{fe70}'..='\u{fefe}'
    or c is '\u{10800}'..='\u{10fff}' | '\u{1e800}'..='\u{1efff}'
}
