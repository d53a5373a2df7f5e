// What a visitor sees: how the ladder works, beside the form to sign in.
import icons { Icon }
import ../../share/ladder { Step }
import ./sign_in { SignInForm }

pub view Welcome() {
  <main class="welcome">
    <div class="pitch dark">
      <p class="eyebrow"><Icon name={icons.hard_hat}/>"Strongest Safeguard First"</p>
      <h1>"Rule out the stronger remedy before you settle for a weaker one."</h1>
      <p class="muted">
        "The safety officer posts a hazard. Anyone on the crew proposes a remedy. The crew leaders vote, with a reason for every no."
      </p>
      <ol aria-label="The ladder, strongest first">
        for step in Step.all {
          <li class="step-{step.name}" style.width="{110 - step.rung * 10}%">
            "{step.rung}. {step.title}"
          </li>
        }
      </ol>
    </div>
    <div class="entry"><SignInForm/></div>
  </main>
}
