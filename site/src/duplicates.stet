// A hazard that was posted twice.
import locale
import ../../src/report { Repeat }

pub view OriginalLink(number: Int) {
  <a href="/hazards/{number}">"Duplicate of hazard {number}"</a>
}

pub view DuplicateNotice(repeat: Repeat) {
  <div class="card duplicate" role="region" aria-label="Duplicate">
    <h2><OriginalLink number={repeat.original}/></h2>
    <p class="typed">{repeat.explanation}</p>
    <small class="muted">"Closed by {repeat.officer} · {locale.date_time(repeat.made_at)}"</small>
    <small class="muted">
      "The remedies and votes below are as they stood then, and don't count on hazard {repeat.original}."
    </small>
  </div>
}
