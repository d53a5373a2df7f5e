// One proposed remedy.
import widgets/relative_time { RelativeTime }
import ../../src/report { Remedy }

pub view RemedyCard(remedy: Remedy) {
  <article class="card remedy" id="remedy-{remedy.number}">
    <hgroup>
      <h3 class="typed">{remedy.text}</h3>
      <p>"Proposed by {remedy.author} · " <RelativeTime at={remedy.proposed_at} is_past={true}/></p>
    </hgroup>
  </article>
}
