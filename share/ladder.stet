// The five steps that a remedy can be on. Rung 1 is the strongest.
pub table Step | rung: Int | title: Str             | hint: Str {
  remove       | 1         | "Remove it"            | "Get rid of the hazard altogether"
  substitute   | 2         | "Substitute"           | "Use a safer material, tool or method"
  guard        | 3         | "Guard it"             | "Put a barrier between people and the hazard"
  procedure    | 4         | "Change the procedure" | "Change how, when or by whom the work is done"
  protection   | 5         | "Wear protection"      | "Rely on what each person wears"
}

pub fn Step.is_stronger_than(self, other: Step) -> Bool { @rung < other.rung }

// The ladder is in the brief's order, and a step is stronger than just those that follow it.
claim Step.all == [:remove, :substitute, :guard, :procedure, :protection]

claim every a: Step {
  every b: Step { a.is_stronger_than(b) == (Int(a) < Int(b)) }
}
