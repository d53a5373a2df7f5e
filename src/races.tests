// Races an adoption against whatever could take away its right. Each seed is another timing.
import concurrency_check { Timing }
import sim
import tasks
import server/scenarios
import ./helpers { crew_ready_to_adopt }
import ./main { play }
import ./model { Deed, Sight, request_for, sight_of, take_turns }

// Masks can be adopted, with no vote to spare either for it or against the stronger remedy 2.
const set_up: List<Deed> = [:propose(:guard), :vote(:ann, 2, false), :vote(:cy, 2, false)]

type Event = deed(Deed) | look(Sight)

// Sends the deeds at once. Some order of them has to explain every answer, and what's then shown.
// Returns which were accepted.
fn race(deeds: [Deed]) -> List<Bool> {
  crew = crew_ready_to_adopt()
  before = take_turns(crew, set_up)
  requests = deeds.map(deed => request_for(crew, before, deed))
  timing = Timing { gaps: [0s, 0s, 1ms, 5ms] }
  var calls = simulate(only: [], () => tasks.map_index(deeds.size, i => {
    concurrency_check.call(Event.deed(deeds[i]), timing, _ => requests[i].send())
  }))

  answers = calls.map(call => call.result else panic("no caller gives up"))
  calls.push(concurrency_check.call(Event.look(sight_of(crew.olga)), Timing {}, _ => true))
  in_order = concurrency_check.merge(calls.map(call => List.filled(1, call)))
  violation = concurrency_check.find_violation(
    before,
    in_order,
    (edit site, call) => match call.request {
      :deed(deed) => site.apply(deed) == call.result
      :look(sight) => site.sight() == sight
    },
  )

  expect violation is none
  answers
}

test "of an adoption and a changed vote that race, exactly one is saved" (_: sim.Seed)
    with scenarios {
  play(() => {
    answers = race([
      :adopt(1),
      each(Deed.vote(:bo, 1, false), :vote(:cy, 2, true), :wrong_step(:bo, 2, :remove)),
    ])
    expect answers[0] != answers[1]
  })
}

test "an adoption that races a change of leaders is counted wholly before it, or is refused" (
  _: sim.Seed,
) with scenarios {
  play(() => {
    change = each(Deed.set_disabled(:bo, true), :give(:cy, :officer), :give(:wes, :leader))
    expect race([:adopt(1), change])[1]
  })
}

test "a leader who is dismissed as they vote is never counted afterward" (_: sim.Seed)
    with scenarios {
  play(() => {
    dismissal = each(Deed.set_disabled(:cy, true), :give(:cy, :worker))
    expect race([:vote(:cy, 1, true), dismissal])[1]
  })
}

test "the whole crew can act at once" (_: sim.Seed) with scenarios {
  play(() => {
    deeds: [Deed] = [
      :adopt(1), :propose(:remove), :vote(:cy, 1, true), :vote(:bo, 1, false), :give(:wes, :leader),
    ]
    answers = race(deeds)
    expect answers[0] != answers[1]
  })
}
