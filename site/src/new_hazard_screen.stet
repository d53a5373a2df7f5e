// The form on which an officer posts a hazard.
import editing { Draft }
import router
import ../../share/risk { Risk }
import ../../src/hazards
import ../../src/records { Details }
import ./layout { Field, Shell }

view NewHazardScreen() at "/hazards/new" in Shell {
  var draft = Draft<Details>.blank()

  <title>"Post a hazard"</title>
  <main class="flow narrow">
    <hgroup>
      <h1>"Post a hazard"</h1>
      <p>"Describe the danger, and leave the remedies to the crew."</p>
    </hgroup>
    <form
      class="card"
      edits={edit @draft}
      key={0}
      on.submit={
        number = await Server.hazards.post(form)
        router.replace("/hazards/{number}")
      }
    >
      <HazardFields details={edit @draft}/>
      <footer>
        <button type="button" on.click={router.push("/")}>"Cancel"</button>
        <button class="primary">"Post hazard"</button>
      </footer>
    </form>
  </main>
}

view HazardFields(edit details: Draft<Details>) {
  <Field label="What's the hazard?" value={edit @details.title} required autofocus/>
  <Field label="Where is it?" value={edit @details.place} required/>
  <div>
    <label>
      "How serious is it?"
      <select value={edit @details.risk} required>
        for risk in Risk.all { <option value={risk.name}>{risk.label}</option> }
      </select>
    </label>
  </div>
  <div>
    <label>
      "Who could be hurt, and how?"
      <textarea rows="4" value={edit @details.description}></textarea>
    </label>
  </div>
}
