// Divides one day's mail between the new address and the old one.
import time { Date }
import ./allowance { Allowance }
import ./decision_table
import ./policy { Policy }
import ./promises
import ./provider { Provider, Verdict }
import ./warmup { Warmup }

// One provider's part of the day.
pub data Share {
  provider: Text,
  allowance: Allowance,
  verdict: Verdict,
  is_silent: Bool,
  total: Int,
  on_new: Int,
  on_old: Int,
}

pub data Plan { date: Date, total: Int, on_new: Int, on_old: Int, shares: List<Share> }

pub fn plan_for(warmup: Warmup, date: Date) -> Plan {
  // Every message goes from exactly one address, for the day and for each provider.
  claim result.date == date and result.total == warmup.total_on(date)
  claim result.on_new + result.on_old == result.total
  claim result.on_new == result.shares.sum(share => share.on_new)
  claim result.on_old == result.shares.sum(share => share.on_old)
  claim every share in result.shares {
    share.on_new >= 0 and share.on_old >= 0 and share.on_new + share.on_old == share.total
  }

  // Each provider has one share, and no other provider's news can raise it.
  claim result.shares.size == warmup.providers.size
  claim every i, provider in warmup.providers {
    share = result.shares[i]
    share.provider == provider.name
      and share.on_new == min(share.total, share.allowance.volume)
      and share.allowance == provider.allowance(date, warmup.policy)
      and decision_table.is_followed(
        provider.history, provider.first_volume, provider.daily_total, date, warmup.policy,
        share.allowance.volume,
      )
      and promises.keeps_all(
        provider.history, provider.first_volume, provider.daily_total, date, warmup.policy,
        share.allowance.volume,
      )
      and promises.never_rises_when_over(provider.history, warmup.policy, share.on_new)
  }

  claim every i, it in warmup.providers {
    share = result.shares[i]
    share.verdict == decision_table.label_for(
      it.history, it.daily_total, date, warmup.policy, share.allowance.volume,
    )
  }

  claim every i, it in warmup.providers {
    result.shares[i].is_silent == decision_table.is_silent(it.history, date, warmup.policy)
  }

  // A provider's part of the day is within one message of its usual proportion.
  spec usual_total = warmup.providers.sum(it => Int(it.daily_total))
  claim every i, provider in warmup.providers {
    -usual_total
      < result.shares[i].total * usual_total - result.total * provider.daily_total
      < usual_total
  }

  claim if result.total == usual_total {
    every i, provider in warmup.providers { result.shares[i].total == provider.daily_total }
  }

  total = warmup.total_on(date)
  totals = apportion(total, warmup.providers)
  shares = List.filled_by(totals.size, i => {
    share_of(warmup.providers[i], totals[i], date, warmup.policy)
  })

  Plan {
    date,
    total,
    on_new: shares.sum(share => share.on_new),
    on_old: shares.sum(share => share.on_old),
    shares,
  }
}

fn share_of(provider: Provider, total: Int, date: Date, policy: Policy) -> Share {
  allowance = provider.allowance(date, policy)
  on_new = min(total, allowance.volume)
  verdict = provider.verdict(allowance, policy)
  is_silent = provider.is_silent(date, policy)
  Share {
    provider: provider.name,
    allowance,
    verdict,
    is_silent,
    total,
    on_new,
    on_old: total - on_new,
  }
}

// Shares a mailing out in proportion to the providers' usual totals. What's left over from rounding
// one share is carried into the next, so that no message is lost.
fn apportion(total: Int, providers: [Provider]) -> List<Int> {
  require total >= 0 and not providers.is_empty()
  spec usual_total = providers.sum(it => Int(it.daily_total))
  claim result.size == providers.size and result.sum() == total
  claim every share in result { share >= 0 }
  claim every i, it in providers {
    -usual_total < result[i] * usual_total - total * it.daily_total < usual_total
  }

  claim if total == usual_total {
    every i, it in providers { result[i] == it.daily_total }
  }

  usual = providers.sum(it => Int(it.daily_total))
  if total == usual { return providers.map(it => Int(it.daily_total)) }

  var shares = List<Int>(), carry = 0
  for i, provider in providers {
    invariant 0 <= carry < usual
    invariant shares.sum() * usual + carry == total * providers[..i].sum(it => Int(it.daily_total))

    due = total * provider.daily_total + carry
    shares.push(due / usual)
    carry = due % usual
  }

  shares
}
