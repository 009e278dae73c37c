// The name that a player puts on a challenge.
import unicode

// This counts characters as a reader does, so a letter with its accents is one.
pub const longest_name = 20

// What's sent of a typed name. It's empty if there would be nothing to see.
pub fn tidy_name(typed: Str) -> Text {
  var plain = "", is_visible = false
  for c in typed.chars {
    if not is_control(c) { plain.push_char(c) }
  }

  name = unicode.trim(unicode.first_graphemes(unicode.trim(plain), longest_name))
  for c in name.chars {
    if not c.is_space() and not unicode.is_default_ignorable(c) { is_visible = true }
  }

  if is_visible { name } else { "" }
}

// The last two ranges could break the line that a name is in, or turn its figures back to front.
fn is_control(c: Char) -> Bool {
  c is '\u{0}'..='\u{1f}' | '\u{7f}'..='\u{9f}' | '\u{2028}'..='\u{202e}' | '\u{2066}'..='\u{2069}'
}
