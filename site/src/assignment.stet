// Who's responsible for a job, and by when.
import locale
import ../../src/jobs { Candidate, Duty }
import ./layout { Field }

pub fn describe_duty(duty: Duty) -> Text { "{duty.name}, due {locale.date(duty.due)}" }

data Person { key id: Text, label: Text }

// The fields for an Assignment. The current person and the chosen one stay in the list if they're
// disabled, so that the field can't fall to someone else unnoticed.
pub view AssignmentFields(current: Duty? = none) {
  live candidates = Server.jobs.candidates()
  var chosen: Candidate? = none
  live people = if @candidates is some(candidates) {
    people_to_list(candidates, current, @chosen)
  } else {
    []
  }

  <div class="columns">
    <div>
      <label>
        "Who's responsible?"
        <select
          name="person_id"
          value={current?.person_id else ""}
          required
          on.change={@chosen = (@candidates else []).first_where(it => it.id == value)}
        >
          <option value="">"Choose someone"</option>
          for person in @people { <option value={person.id}>{person.label}</option> }
        </select>
      </label>
    </div>
    <Field
      label="Due date"
      name="due"
      type="date"
      value={current.map(it => "{it.due}") else ""}
      required
    />
  </div>
}

fn people_to_list(candidates: [Candidate], current: Duty?, chosen: Candidate?) -> List<Person> {
  var people = candidates.map(it => Person { id: it.id, label: "{it.name} ({it.role.label})" })
  if current is some(duty) { keep_listed(edit people, duty.person_id, duty.name) }
  if chosen is some(candidate) { keep_listed(edit people, candidate.id, candidate.name) }
  people
}

fn keep_listed(edit people: List<Person>, id: Str, name: Str) {
  if not people.any(it => it.id == id) {
    people.push(Person { id, label: "{name} (not available)" })
  }
}
