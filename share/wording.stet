import unicode

// Whether some text fits and says something. Spaces or a lone dash would otherwise do as a reason.
pub fn is_wording(text: Str, max_chars: Int) -> Bool {
  text.char_count() <= max_chars
    and text.chars.any(c => unicode.is_letter(c) or unicode.is_digit(c))
}

expect is_wording("No room", 7) and is_wording("太重", 2) and is_wording("3", 1)
expect not is_wording("No room!", 7)
expect not is_wording(each("", "  \n", "-", "\u{a0}", "\u{200b}"), 10)
