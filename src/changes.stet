// Every edit that's made to the tables. Each one refuses, in a user's words, whatever would break a
// rule in rules.stet.
part of state

fn check_legible(text: Str, field: Str) {
  if not is_legible(text) {
    fail calls.invalid("Use at least one letter or digit that can be seen.", field: field)
  }
}
