// A hazard that was posted twice.
import calls { Seen }
import locale
import text_search
import widgets/combobox { Option, SearchableSelect }
import widgets/dialog
import ../../src/duplicates { Posting }
import ../../src/remedies { Subject }
import ../../src/report { Repeat }

pub view OriginalLink(number: Int) {
  <a href="/hazards/{number}">"Duplicate of hazard {number}"</a>
}

pub view DuplicateNotice(repeat: Repeat) {
  <div class="card duplicate" role="region" aria-label="Duplicate">
    <h2><OriginalLink number={repeat.original}/></h2>
    <p class="typed">{repeat.explanation}</p>
    <small class="muted">"Closed by {repeat.officer} · {locale.date_time(repeat.made_at)}"</small>
    <small class="muted">
      "The remedies and votes below are as they stood then, and don't count on hazard {repeat.original}."
    </small>
  </div>
}

pub view DuplicateDialog(subject: Seen<Subject>, on.close) {
  live originals = Server.duplicates.originals(subject.value.number)
  var search = ""
  live options = @originals.map(all => {
    all.map(option_for).filter(it => text_search.contains(it.label, @search))
  })

  <dialog.AlertDialog aria-label="Close this as a duplicate?" on.close={on.close()}>
    <form
      on.submit={
        await Server.duplicates.close(subject, form)
        on.close()
      }
    >
      <hgroup>
        <h2>"Close this as a duplicate?"</h2>
        <p>
          "This is final. It leaves the board, and its remedies and votes don't go to the other hazard."
        </p>
      </hgroup>
      <div>
        <label>
          "Which hazard does it repeat?"
          <SearchableSelect
            name="original"
            options={@options}
            no_options="No hazard that it can repeat matches."
            placeholder="Its number, title or place"
            required
            autofocus
            on.search={@search = value}
          />
        </label>
      </div>
      <div>
        <label>
          "Why is it a duplicate?" <textarea name="explanation" rows="2" required></textarea>
        </label>
      </div>
      <footer>
        <button type="button" on.click={on.close()}>"Cancel"</button>
        <button class="danger">"Close hazard"</button>
      </footer>
    </form>
  </dialog.AlertDialog>
}

fn option_for(posting: Posting) -> Option {
  Posting { number, title, place } = posting
  Option { value: "{number}", label: "Hazard {number} · {title} · {place}" }
}
