// How serious the officer judges a hazard to be, from the worst down.
pub table Risk | label: Str    | tone: Literal {
  high         | "High risk"   | "danger"
  medium       | "Medium risk" | "warning"
  low          | "Low risk"    | "neutral"
}
