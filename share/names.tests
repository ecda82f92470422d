test isolated {
  "Zoë O’Brien"                 => "Zoë O’Brien"
  "\u{202e}Eve\u{2069}\u{202e}" => "Eve"
  "שרה\u{2029}\u{202e}12"       => "\u{2068}שרה 12\u{2069}"
  "علی\u{200c}رضا"              => "\u{2068}علی\u{200c}رضا\u{2069}"
}
