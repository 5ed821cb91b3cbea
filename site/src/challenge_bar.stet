// The bar that's shown in a challenge.
import ./challenges { Challenge }
import ./session
import ./wording

pub view ChallengeBar(challenge: Challenge) {
  <aside class="challenge" aria-label="Challenge">
    <dl class="terms">
      <div class="goal"><dt>"Goal"</dt><dd>{wording.goal(challenge.goal)}</dd></div>
      <div class="kit"><dt>"Kit left"</dt><dd>{wording.kit_left(challenge, session.plan)}</dd></div>
    </dl>
  </aside>
}
