import unicode

// What people call an orchestra, a piece, an edition, a copy or a player.
pub type Name = Text
  where not it.is_blank() and it.char_count() <= 120, "must have 1 to 120 characters"

// Two labels have the same key if they differ only in case, in their white space, or in invisible
// characters. Those go first, since one may be inside a run of spaces, or before an accent.
pub fn label_key(label: Str) -> Text {
  visible = unicode.split_where(label, is_invisible).join("")
  unicode.name_key(unicode.words(visible).join(" "))
}

fn is_invisible(c: Char) -> Bool { c is '\u{200b}'..='\u{200d}' | '\u{2060}' | '\u{feff}' }
