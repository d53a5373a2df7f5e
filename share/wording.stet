import unicode

// Whether some text fits and says something. Spaces or a lone dash would otherwise do as a reason.
pub fn is_wording(text: Str, max_chars: Int) -> Bool {
  text.char_count() <= max_chars
    and text.chars.any(c => unicode.is_letter(c) or unicode.is_digit(c))
}

expect is_wording("No room", 7) and is_wording("太重", 2) and is_wording("3", 1)
expect not is_wording("No room!", 7)
expect not is_wording(each("", "  \n", "-", "\u{a0}", "\u{200b}"), 10)

// Whether some text has a letter or a digit that shows. A few letters are drawn as nothing, and
// `is_wording` has to go on allowing those, or the rows that have them couldn't be read.
pub fn is_legible(text: Str) -> Bool {
  text.chars.any(c => {
    (unicode.is_letter(c) or unicode.is_digit(c)) and not unicode.is_default_ignorable(c)
  })
}

expect is_legible(each("No room", "太重", "3", "\u{3164}좁다"))
expect not is_legible(each("", "-", "\u{200e}", "\u{115f}\u{1160}", "\u{3164}", "\u{ffa0} ."))

// Two texts have the same key if they differ only in capitals, spacing, how an accent was typed,
// characters that aren't drawn, or whether apostrophes and quotation marks are curly.
pub fn wording_key(text: Str) -> Text {
  var plain = ""
  for c in text.chars {
    if as_read(c) is some(read_as) { plain.push_char(read_as) }
  }

  unicode.name_key(unicode.words(plain).join(" "))
}

// Gives none for a character that isn't drawn.
fn as_read(c: Char) -> Char? {
  match c {
    '\u{2018}'..='\u{201b}' | '\u{2bc}' => '\''
    '\u{201c}'..='\u{201f}' => '"'
    ' '..='~' => c
    '\u{2800}' => ' '                // Braille's blank
    '\u{fff9}'..='\u{fffc}' => none  // left by a pasted annotation or picture
    _ if unicode.is_default_ignorable(c) => none
    _ if unicode.category(c) is :control and not c.is_space() => none
    else => c
  }
}

expect wording_key(each("Wet\tsaw", "Wet\r\nsaw", "Wet\u{a0}saw")) == "wet saw"
