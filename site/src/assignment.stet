// Who's responsible for a job, and by when.
import locale
import ../../src/jobs { Candidate, Duty }
import ./layout { Field }

pub fn describe_duty(duty: Duty) -> Text { "{duty.name}, due {locale.date(duty.due)}" }

data Choice { key id: Text, label: Text }

// The fields for an Assignment. Someone who has been chosen stays in the list if they're disabled
// meanwhile, so that the field can't fall to another person unnoticed.
pub view AssignmentFields() {
  live candidates = Server.jobs.candidates()
  var chosen: Candidate? = none

  <div class="columns">
    <div>
      <label>
        "Who's responsible?"
        <select
          name="person_id"
          required
          on.change={@chosen = (@candidates else []).first_where(it => it.id == value)}
        >
          <option value="">"Choose someone"</option>
          for choice in choices(@candidates else [], @chosen) {
            <option value={choice.id}>{choice.label}</option>
          }
        </select>
      </label>
    </div>
    <Field label="Due date" name="due" type="date" required/>
  </div>
}

fn choices(candidates: [Candidate], chosen: Candidate?) -> List<Choice> {
  var listed = candidates.map(it => Choice { id: it.id, label: "{it.name} ({it.role.label})" })
  if chosen is some(person) and not listed.any(it => it.id == person.id) {
    listed.push(Choice { id: person.id, label: "{person.name} (not available)" })
  }

  listed
}
