// A hazard that was posted twice.
import calls { Seen }
import json
import locale
import text_search
import widgets/combobox { Option, SearchableSelect }
import widgets/dialog
import ../../src/duplicates { ChosenOriginal, PossibleOriginal, Posting }
import ../../src/records { Explanation }
import ../../src/remedies { Subject }
import ../../src/report { ShownDuplication }

pub view OriginalLink(number: Int) {
  <a href="/hazards/{number}">"Duplicate of hazard {number}"</a>
}

pub view DuplicateNotice(duplication: ShownDuplication) {
  <div class="card duplicate" role="region" aria-label="Duplicate">
    <h2><OriginalLink number={duplication.original}/></h2>
    <p class="typed">{duplication.explanation}</p>
    <small class="muted">
      "Closed by {duplication.officer} · {locale.date_time(duplication.made_at)}"
    </small>
    <small class="muted">
      "The remedies and votes below are as they stood then, and don't count on hazard {duplication.original}."
    </small>
  </div>
}

pub view DuplicateDialog(subject: Seen<Subject>, on.close) {
  live possible = Server.duplicates.originals(subject.value.number)

  // Set when the server says that the chosen hazard has been reworded. The field then starts over
  // with that hazard as it's now worded, so that the officer can read it and press again.
  var reworded: Option? = none

  action close(original: Text, explanation: Explanation) {
    skip if running

    chosen = json.try_decode<ChosenOriginal>(original) else panic("it's an option's value")
    await Server.duplicates.close(subject, chosen, explanation) catch e {
      if e.code == "original_reworded" {
        latest = await Server.duplicates.originals(subject.value.number)
        if latest.first_where(it => it.posting.number == chosen.number) is some(hazard) {
          @reworded = option_for(hazard)
        }
      }

      fail e
    }

    await on.close()
  }

  <dialog.AlertDialog aria-label="Close this as a duplicate?" on.close={on.close()}>
    <form on.submit={close(form)}>
      <hgroup>
        <h2>"Close this as a duplicate?"</h2>
        <p>
          "This is final. It leaves the board, and its remedies and votes don't go to the other hazard."
        </p>
      </hgroup>
      <OriginalField
        key={@reworded?.value else ""}
        options={@possible.map(all => all.map(option_for))}
        initial={@reworded}
      />
      <div>
        <label>
          "Why is it a duplicate?" <textarea name="explanation" rows="2" required></textarea>
        </label>
      </div>
      <footer>
        <button type="button" on.click={on.close()}>"Cancel"</button>
        <button class="danger">"Close hazard"</button>
      </footer>
    </form>
  </dialog.AlertDialog>
}

// The select holds the officer's choice, and gives it to the form as `original`. The vars here only
// decide what's listed under it.
view OriginalField(options: [Option]?, initial: Option?) {
  var search = ""

  // The select remembers an option that was clicked, but looks up a label that was typed in full as
  // the form is sent. So that one stays listed as it was, or a rewording could pass unnoticed.
  var typed_in_full: Option? = none
  live listed = if @typed_in_full is some(option) {
    some(List.filled(1, option))
  } else {
    options.map(all => all.filter(it => text_search.contains(it.label, @search)))
  }

  <div>
    <label>
      "Which hazard does it repeat?"
      <SearchableSelect
        name="original"
        options={@listed}
        initial={initial}
        no_options="No hazard that it can repeat matches."
        placeholder="Its number, title or place"
        required
        autofocus
        on.search={
          @search = value
          @typed_in_full = options?.first_where(it => it.label == value)
        }
      />
    </label>
  </div>
}

// The choice has to say how often the hazard had been reworded when it was made, and a select can
// only hold text. So an option's value is a ChosenOriginal in JSON. `form-json` could read that
// back, but would show an error for each of its fields while nothing is chosen.
fn option_for(hazard: PossibleOriginal) -> Option {
  Posting { number, title, place } = hazard.posting
  Option {
    value: json.encode(ChosenOriginal { number, rewordings: hazard.rewordings }),
    label: "Hazard {number} · {title} · {place}",
  }
}
