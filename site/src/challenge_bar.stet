// The bar that's shown in a challenge.
import icons { Icon }
import ./challenges { Challenge }
import ./drafting
import ./playback
import ./reports
import ./session
import ./trial
import ./wording

pub view ChallengeBar(challenge: Challenge) {
  <aside class="challenge" aria-label="Challenge" class.won={reports.has_won}>
    <dl class="terms">
      <div class="goal"><dt>"Goal"</dt><dd>{wording.goal(challenge.goal)}</dd></div>
      <div class="kit">
        <dt>"Kit left"</dt><dd>{wording.kit_left(challenge, drafting.plan)}</dd>
      </div>
    </dl>
    <TrialButton/>
    <div class="report">
      if playback.seconds_left is some(seconds) {
        <p role="timer"><strong>"{seconds} s left"</strong><span>"The drawing is locked."</span></p>
      } else if reports.verdict is none {
        <p class="muted">"A trial lasts {trial.seconds} seconds and has one cloudburst."</p>
      }
      <p class="verdict" role="status">
        if reports.verdict is some(given) {
          <strong>
            if given.is_won { <Icon name={icons.trophy}/> }
            {wording.outcome(given)}
          </strong>
          <span>{wording.figure(given)}</span>
        }
      </p>
    </div>
    <p class="refusal" role="status">
      if reports.refusal is some(why) { <span>{wording.refusal(why)}</span> }
    </p>
  </aside>
}

// It's one button, so that it keeps the focus when a trial begins or ends.
view TrialButton() {
  <button
    class.primary={not playback.is_on_trial}
    data-tip={if playback.is_on_trial { "Call off the trial" } else { "Put the drawing on trial" }}
    data-tip-keys={if playback.is_on_trial { none } else { "t" }}
    on.click={if playback.is_on_trial { playback.stop_trial() } else { session.begin_trial() }}
  >
    if playback.is_on_trial {
      <Icon name={icons.square}/>"Stop"
    } else {
      <Icon name={icons.cloud_lightning}/>"Trial"
    }
  </button>
}
