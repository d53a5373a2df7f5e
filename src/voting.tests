import ../share/ladder { Step }
import ./helpers { voted }

const three: List<Text> = ["a", "b", "c"]
const four: List<Text> = ["a", "b", "c", "d"]

test "a majority is of all the leaders, and not of those who have voted" {
  expect status_of(voted(:guard, each("", "a+", "a-", "a+ b-")), three) is :voting
  expect status_of(voted(:guard, each("a+ b+", "a+ b- c+")), three) is :workable
  expect status_of(voted(:guard, each("a- b-", "a- b+ c-")), three) is :rejected
}

test "a Wrong step counts as a no" {
  expect status_of(voted(:guard, each("a> b>", "a> b- c+", "a+ b> a>")), three) is :rejected
  expect status_of(voted(:guard, each("a>", "a> b> a+", "a> x>")), three) is :voting
  expect status_of(voted(:guard, "a+ b+ c- d>"), four) is :tied
}

test "half isn't a majority" {
  expect status_of(voted(:guard, each("a+ b+", "a- b-", "a+ b+ c-")), four) is :voting
  tie = voted(:guard, "a+ b+ c- d-")
  weaker = voted(:protection, "a+ b+ c+ d+")
  expect status_of(tie, four) is :tied
  expect not is_adoptable(each(tie, weaker), [tie, weaker], four)
}

test "a leader counts once, by their latest vote, and nobody else counts" {
  expect status_of(voted(:guard, each("a+ a+", "a+ b+ a-", "a+ x+ y+")), three) is :voting
  expect status_of(voted(:guard, "a- b- a+ c+"), three) is :workable
}

test "with no leaders, nothing is decided" {
  expect status_of(voted(:guard, each("", "a+", "a-")), []) is :voting
}

test "only a stronger proposal that isn't rejected blocks a remedy" {
  chosen = voted(:guard, "a+ b+")
  for (step, votes, is_free) in [
    (Step.remove, "", false),
    (Step.substitute, "a-", false),
    (Step.substitute, "a+ b+", false),
    (Step.remove, "a- b-", true),
    (Step.guard, "", true),
    (Step.procedure, "a+ b+ c+", true),
  ] {
    expect is_adoptable(chosen, [chosen, voted(step, votes)], three) == is_free
  }
}

test "the front-runner is the strongest, then a workable one, then the earliest" {
  var proposals: List<Proposal> = []
  expect front_runner(proposals, three) is none
  for (step, votes, leading) in [
    (Step.protection, "a+ b+", 1),
    (Step.guard, "", 2),
    (Step.remove, "a- b-", 2),
    (Step.guard, "a+", 2),
    (Step.guard, "a+ c+", 5),
    (Step.substitute, "a-", 6),
  ] {
    proposals.push(voted(step, votes, number: proposals.size + 1))
    expect front_runner(proposals, three)?.number == leading
  }
}

test "the officer explains a step unless it has a remedy that no leader says is misfiled" {
  expect steps_to_explain([], three) == Step.all
  for (first, second, is_asked) in [
    ("a> b>", "a- b- c>", true),
    ("a> b>", "a- b-", false),
    ("a> b>", "a> a- b-", false),
    ("a> b>", "a- b- x>", false),
    ("a> b>", "", false),
  ] {
    steps = steps_to_explain([voted(:guard, first), voted(:guard, second)], three)
    expect steps.has(:guard) == is_asked and steps.has(:remove)
  }
}
