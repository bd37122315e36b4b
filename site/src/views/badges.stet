import icons { Icon }
import ../rules/provider { Verdict }

pub view VerdictBadge(verdict: Verdict) {
  <span class="badge verdict" data-verdict={verdict}>
    match verdict {
      :start => <Icon name={icons.play}/>
      :rise => <Icon name={icons.trending_up}/>
      :hold => <Icon name={icons.pause}/>
      :fall => <Icon name={icons.trending_down}/>
      :moved => <Icon name={icons.check}/>
    }
    {verdict.label}
  </span>
}
