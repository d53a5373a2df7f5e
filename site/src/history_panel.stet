// What has happened to a hazard, newest first.
import locale
import ../../src/history { Deed, Entry, Mention }
import ./assignment { describe_duty }
import ./duplicates { OriginalLink }
import ./job_panel { describe_act }
import ./tally { reason_for }

// On the screen. Every entry is in the page, so a printout has them all, however it's asked for.
const shown_at_first = 8

pub view HistoryPanel(entries: [Entry]) {
  var shows_all = false
  live first_shown = if @shows_all { 0 } else { max(0, entries.size - shown_at_first) }

  <aside class="history" aria-label="History" tabindex="-1">
    <h2>"History"</h2>
    <ol>
      for i, entry in reverse entries key i {
        <EntryRow entry={entry} is_only_printed={i < @first_shown}/>
      }
    </ol>
    if @first_shown > 0 {
      <button class="small" on.click={@shows_all = true}>"Show {@first_shown} earlier"</button>
    }
  </aside>
}

view EntryRow(entry: Entry, is_only_printed: Bool) {
  <li class={tone(entry.deed)} class.only-printed={is_only_printed}>
    <p class="typed"><b>{entry.person}</b> " {describe(entry.deed)}"</p>
    if entry.deed is :voted(_, verdict) and reason_for(verdict) is some(reason) {
      <p class="typed reason">{reason}</p>
    }
    if entry.deed is :adopted(_, some(duty)) {
      <p class="typed reason">"A job for {describe_duty(duty)}"</p>
    }
    if entry.deed is :closed_as_duplicate(original, explanation) {
      <p class="typed reason"><OriginalLink number={original}/> ": {explanation}"</p>
    }
    if entry.deed is :acted(_, words) { <p class="typed reason">{words}</p> }
    if entry.deed is :reworded(earlier) {
      <p class="typed reason">
        "It said: {earlier.title} · {earlier.place} · {earlier.risk.label}"
      </p>
      if not earlier.description.is_blank() { <p class="typed reason">{earlier.description}</p> }
    }
    <small>{locale.date_time(entry.done_at)}</small>
  </li>
}

fn describe(deed: Deed) -> Text {
  match deed {
    :posted => "posted the hazard"
    :reworded(_) => "reworded the hazard"
    :proposed(remedy) => "proposed {named(remedy)}"
    :voted(remedy, :workable) => "voted yes on {named(remedy)}"
    :voted(remedy, :unworkable(_) | :wrong_step(_)) => "voted no on {named(remedy)}"
    :changed_leader(name, true) => "added {name} to the crew leaders"
    :changed_leader(name, false) => "took {name} off the crew leaders"
    :adopted(remedy, _) => "adopted {named(remedy)}"
    :withdrew => "withdrew the hazard"
    :closed_as_duplicate(_, _) => "closed the hazard"
    :acted(act, _) => describe_act(act)
  }
}

fn tone(deed: Deed) -> Literal {
  match deed {
    :voted(_, :workable) | :adopted(_, _) | :acted(:works, _) => "yes"
    :voted(_, :unworkable(_) | :wrong_step(_)) | :acted(:not_finished | :failed(_), _) => "no"
    :reworded(_) | :changed_leader(_, _) | :acted(:reassigned(_, _), _) => "caution"
    else => "neutral"
  }
}

fn named(remedy: Mention) -> Text { "remedy {remedy.number}, {quoted(remedy.text)}" }

// A remedy is named many times here, so a long one is cut short.
fn quoted(remedy: Str) -> Text {
  start = remedy.first_bytes(48)
  if start.size == remedy.size { "“{remedy}”" } else { "“{start.cut_last(' ').0}…”" }
}

expect quoted("Masks") == "“Masks”"

expect quoted("Fit a water feed and an extractor to the saw, and cut in a tent")
  == "“Fit a water feed and an extractor to the saw,…”"
