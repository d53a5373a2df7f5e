// Shows the whole crew who has a vote, and who gave it to them.
import avatar { Avatar }
import locale
import ../../src/leaders { Appointment }
import ./layout { Shell }

view LeadersScreen() at "/leaders" in Shell {
  live roster = await Server.leaders.roster()

  <title>"Crew leaders"</title>
  <main class="flow">
    <hgroup>
      <h1>"Crew leaders"</h1>
      if not @roster.leaders.is_empty() {
        <p>
          "It takes {@roster.majority} of {@roster.leaders.size} to find a remedy workable, or to reject it."
        </p>
      }
    </hgroup>
    <div class="columns">
      <section>
        <h2>"Who votes"</h2>
        if @roster.leaders.is_empty() {
          <p class="empty">"Nothing can be decided until a site manager names the crew leaders."</p>
        }
        <ul class="list leaders">
          for leader in @roster.leaders {
            <li>
              <Avatar name={leader.name}/>
              <div>
                <b>{leader.name}</b><small>"Since {locale.moment_date(leader.since)}"</small>
              </div>
            </li>
          }
        </ul>
      </section>
      <section>
        <h2>"Changes"</h2>
        <p class="muted">"A change of leaders can tip a vote, so each one is on record."</p>
        <ul class="list changes">
          for i, change in @roster.changes key i { <ChangeRow change={change}/> }
        </ul>
      </section>
    </div>
  </main>
}

pub view ChangeRow(change: Appointment) {
  <li>
    <div>
      <span>
        "{change.name} {if change.is_leader { "became" } else { "stopped being" }} a crew leader"
      </span>
      <small>"By {change.manager} · {locale.date_time(change.made_at)}"</small>
    </div>
  </li>
}
