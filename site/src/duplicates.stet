// A hazard that was posted twice.
import calls { Seen }
import locale
import text_search
import widgets/combobox { Option, SearchableSelect }
import widgets/dialog
import ../../src/duplicates { ChosenOriginal, PossibleOriginal, Posting }
import ../../src/records { Explanation }
import ../../src/remedies { Subject }
import ../../src/report { ShownDuplication }

pub view OriginalLink(number: Int) {
  <a href="/hazards/{number}">"Duplicate of hazard {number}"</a>
}

pub view DuplicateNotice(duplication: ShownDuplication) {
  <div class="card duplicate" role="region" aria-label="Duplicate">
    <h2><OriginalLink number={duplication.original}/></h2>
    <p class="typed">{duplication.explanation}</p>
    <small class="muted">
      "Closed by {duplication.officer} · {locale.date_time(duplication.made_at)}"
    </small>
    <small class="muted">
      "The remedies and votes below are as they stood then, and don't count on hazard {duplication.original}."
    </small>
  </div>
}

pub view DuplicateDialog(subject: Seen<Subject>, on.close) {
  live originals = Server.duplicates.originals(subject.value.number)
  var search = ""
  live offered = @originals.map(all => all.map(option_for))

  // Typing a whole label chooses that option too, so it's kept as it was then.
  var typed: Option? = none
  live options = if @typed is some(option) {
    some(List.filled(1, option))
  } else {
    @offered.map(all => all.filter(it => text_search.contains(it.label, @search)))
  }

  fn search_for(words: Str) {
    @search = words
    @typed = @offered?.first_where(it => it.label == words)
  }

  // The chosen hazard as it's now worded, once the officer has been told that it has changed.
  var renewed: Option? = none

  action close(original: Text, explanation: Explanation) {
    skip if running

    chosen = original_in(original) else panic("the field only gives an option's value")
    await Server.duplicates.close(subject, chosen, explanation) catch e {
      if e.code == "original_reworded" {
        offers = await Server.duplicates.originals(subject.value.number)
        if offers.first_where(it => it.posting.number == chosen.number) is some(offer) {
          @renewed = option_for(offer)
          search_for("")
        }
      }

      fail e
    }

    await on.close()
  }

  <dialog.AlertDialog aria-label="Close this as a duplicate?" on.close={on.close()}>
    <form on.submit={close(form)}>
      <hgroup>
        <h2>"Close this as a duplicate?"</h2>
        <p>
          "This is final. It leaves the board, and its remedies and votes don't go to the other hazard."
        </p>
      </hgroup>
      <div>
        <label>
          "Which hazard does it repeat?"
          <SearchableSelect
            name="original"
            key={@renewed?.value else ""}
            options={@options}
            initial={@renewed}
            no_options="No hazard that it can repeat matches."
            placeholder="Its number, title or place"
            required
            autofocus
            on.search={search_for(value)}
          />
        </label>
      </div>
      <div>
        <label>
          "Why is it a duplicate?" <textarea name="explanation" rows="2" required></textarea>
        </label>
      </div>
      <footer>
        <button type="button" on.click={on.close()}>"Cancel"</button>
        <button class="danger">"Close hazard"</button>
      </footer>
    </form>
  </dialog.AlertDialog>
}

// The field keeps the value that was picked, so that says how the hazard was worded then.
fn option_for(offer: PossibleOriginal) -> Option {
  Posting { number, title, place } = offer.posting
  Option { value: "{number}/{offer.rewordings}", label: "Hazard {number} · {title} · {place}" }
}

fn original_in(value: Str) -> ChosenOriginal? {
  (number, some(rewordings)) = value.cut('/') else return none
  ChosenOriginal { number: try number.to_int(), rewordings: try rewordings.to_int() }
}
