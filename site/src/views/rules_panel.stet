// Says how the page decides, with the team's own numbers in it.
import ./badges { VerdictBadge }
import ../rules/allowance { sliver_percent }
import ../forms/dialogs
import ../rules/rates { smallest_fair_sample }
import ../state

pub view RulesPanel() {
  policy = state.warmup.policy

  <section class="panel rules">
    <header class="panel-head">
      <h2>"How it decides"</h2>
      <button on.click={dialogs.open(:policy)}>"Change limits"</button>
    </header>
    <dl class="stats">
      <div><dt>"Complaint limit"</dt><dd>"{policy.complaint_limit}%"</dd></div>
      <div><dt>"Bounce limit"</dt><dd>"{policy.bounce_limit}%"</dd></div>
      <div><dt>"Delay limit"</dt><dd>"{policy.delay_limit}%"</dd></div>
    </dl>
    <p>
      "Each provider is judged by itself, on its last {policy.judged_days} sending days. Each day's "
      "rates are held against these limits."
    </p>
    <dl class="verdicts">
      <dt><VerdictBadge verdict={:rise}/></dt>
      <dd>
        "Every rate is within its limit, so the volume goes up by {policy.rise_percent}%. While "
        "those days have fewer than {smallest_fair_sample(policy).with_commas()} messages in all, "
        "it goes up by {policy.rise_percent / 2}%."
      </dd>
      <dt><VerdictBadge verdict={:hold}/></dt>
      <dd>
        "A rate is over its limit by no more than chance could explain. Or complaints are heading "
        "over, given that {policy.late_percent}% of them come late. Or late complaints have just "
        "put an older day over. Or the last allowance wasn't used. A hold keeps the last "
        "allowance, or the most that one of those days used if that's less."
      </dd>
      <dt><VerdictBadge verdict={:fall}/></dt>
      <dd>
        "A rate is clearly over its limit, on one day or on those days together. The volume drops "
        "to {policy.kept_percent()}% of the bad day's, and holds until that day is no longer judged. "
        "Or the late complaints that came on one date about an older day are clearly over by "
        "themselves. The volume then drops once, to {policy.kept_percent()}% of the last allowance before they came."
      </dd>
    </dl>
    <p>
      "If a step up or the starting volume would leave {sliver_percent}% or less of a provider's "
      "usual list on the old address, the whole list is allowed instead. Nothing is added when "
      "trouble or silence holds or cuts the volume."
    </p>
    <p>
      "The longest gap is {policy.longest_gap} days. A provider that has gone longer without logged "
      "mail is silent, and holds. Beyond {2 * policy.longest_gap} days its volume drops to "
      "{policy.kept_percent()}%, and again for each {policy.longest_gap} more, as far as its "
      "starting volume. If trouble calls for a cut too, only the deeper is made."
    </p>
  </section>
}
