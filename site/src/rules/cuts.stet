// Finds the deepest cut that a provider's trouble calls for, which is the first three rows of the
// table in README.md.
import ./allowance { Allowance, Finding, Reason }
import ./decision_table {
  are_clearly_over_together, calls_for_a_cut, count_of, cut_of, has_a_flood, heeds_every_cut,
  is_a_clear_day, is_a_cut, is_deepest_cut, is_over_together_at, up_to, volume_of, within_together,
}
import ./entry { Entry, Signal, Volume, max_messages }
import ./flood { worst_flood }
import ./history { History }
import ./policy { Policy }
import ./promises
import ./rates { Sample }
import ./standing { sample_of }

// With no cut, any volume may go. So a promise that the volume falls is only kept by a real cut.
spec fn most_left_by(cut: Allowance?) -> Int { cut?.volume else max_messages }

// The cut that the judged days call for, or a flood's if that's deeper.
pub fn deepest_cut_of_all(history: History, policy: Policy) -> Allowance? {
  require not history.entries.is_empty()
  spec judged = decision_table.judged_days(history, policy)
  spec last = history.entries[history.entries.size - 1]
  claim (result is not none) == (calls_for_a_cut(judged, policy) or has_a_flood(history, policy))
  claim if result is some(cut) {
    not cut.reason.says_all_is_well()
      and is_a_cut(cut.volume, history, policy)
      and heeds_every_cut(cut.volume, history, policy)
  }

  // `allowance_before_silence` proves its promises from these.
  claim if result is some(cut) { promises.is_within_one_cut(history, policy, cut.volume) }
  claim promises.falls_when_flooded(history, policy, most_left_by(result))
  claim if result is not none {
    (any entry in judged { promises.exceeds(entry, policy, 1, 0) })
      or any i, entry in history.entries {
        i < history.entries.size - policy.judged_days
          and promises.is_bad_news(entry, last, policy)
          and promises.is_flooded(entry, last, policy)
      }
  }

  claim every entry in judged {
    if promises.exceeds(entry, policy, 2, 2) {
      result is some(cut) and cut.volume <= cut_for_day(entry, policy)
    }
  }

  proof flood.facts_about_floods(history, last, policy)
  var deepest = deepest_cut(history.latest(policy.judged_days), policy)
  if worst_flood(history, policy) is some(worst) {
    volume = policy.cut_from(worst.from)
    spec eve = history.entries[history.entries.size - 2]

    // A flood is cut from one of the last two days, and both are judged.
    prove worst.from == last.allowed or worst.from == eve.allowed
    prove (volume + 1) * 100 > min(last.level(), eve.level()) * (100 - policy.cut_percent)
    if not (deepest is some(cut) and cut.volume <= volume) {
      deepest = Allowance { volume, reason: :flooded(worst) }
    }
  }

  proof flood.cuts_answer_floods(history, policy, most_left_by(deepest))
  deepest
}

// A cut is measured from the bad day, and not from the latest one. So a bad day is only paid for
// once, and one that turns bad late takes back the rises that were built on it.
fn deepest_cut(judged: [Entry], policy: Policy) -> Allowance? {
  claim (result is not none) == calls_for_a_cut(judged, policy)
  claim if result is some(cut) { not cut.reason.says_all_is_well() }
  claim if result is not none {
    any entry in judged { promises.exceeds(entry, policy, 1, 0) }
  }

  claim if result is some(cut) { is_deepest_cut(cut.volume, judged, policy) }
  claim every entry in judged {
    if promises.exceeds(entry, policy, 2, 2) {
      result is some(cut) and cut.volume <= cut_for_day(entry, policy)
    }
  }

  var deepest = smallest_clear_breach(judged, policy).map(finding => {
    Allowance { volume: cut_for_day(finding.entry, policy), reason: :clearly_over(finding) }
  })

  // This step and the one after the loop make the proof quicker.
  prove (deepest is none) == every day in judged { not is_a_clear_day(day, policy) }
  for signal in Signal.all {
    cut = cut_together(judged, signal, policy) else continue
    if deepest is some(so_far) and so_far.volume <= cut.volume { continue }
    deepest = cut
  }

  // Every rate has had its say.
  prove every signal: Signal {
    if are_clearly_over_together(judged, signal, policy) { deepest is not none }
  }

  deepest
}

// The cut for a rate that's clearly over its limit when the days are added up. It's measured from
// the lowest volume that shows as much, so trouble on a larger day can't ease it.
fn cut_together(judged: [Entry], signal: Signal, policy: Policy) -> Allowance? {
  claim (result is not none) == are_clearly_over_together(judged, signal, policy)
  claim if result is some(cut) { cut.reason is :over_together(_, _) }
  claim if result is not none {
    any day in judged { decision_table.is_over(day, signal, policy) }
  }

  claim if result is some(cut) {
    (any day in judged {
      is_over_together_at(volume_of(day), judged, signal, policy)
        and cut.volume == cut_of(day, policy)
    })
      and every day in judged {
        if is_over_together_at(volume_of(day), judged, signal, policy) {
          cut.volume <= cut_of(day, policy)
        }
      }
  }

  proof within_together(judged, signal, policy)
  together = try clear_total(judged, signal, policy)
  enough = judged.filter(day => adds_up_at(day.level(), judged, signal, policy))
  entry = enough.min_by(day => day.level()) else panic("the largest day takes in all the others")
  prove judged.has(entry) and is_over_together_at(volume_of(entry), judged, signal, policy)
  reason = Reason.over_together(Finding { entry, signal }, together)
  Allowance { volume: cut_for_day(entry, policy), reason }
}

// Whether the days of at most this volume are clearly over by themselves.
fn adds_up_at(volume: Volume, judged: [Entry], signal: Signal, policy: Policy) -> Bool {
  claim result == are_clearly_over_together(up_to(volume, judged), signal, policy)

  clear_total(judged.filter(day => day.level() <= volume), signal, policy) is not none
}

// The days added up, if that's clearly over the limit.
fn clear_total(days: [Entry], signal: Signal, policy: Policy) -> Sample? {
  claim (result is not none) == are_clearly_over_together(days, signal, policy)

  if days.is_empty() { return none }
  total = Sample {
    count: days.sum(day => Int(day.count(signal))),
    sent: days.sum(day => Int(day.figures.sent)),
  }

  // Saying this first makes the proof much quicker.
  prove total.count == days.sum(day => count_of(day, signal))
  if total.is_clearly_over(policy.limit(signal)) { total } else { none }
}

// The lowest volume at which a rate was clearly over its limit.
fn smallest_clear_breach(judged: [Entry], policy: Policy) -> Finding? {
  claim every entry in judged {
    if clear_breach(entry, policy) is not none {
      result is some(found) and found.entry.level() <= entry.level()
    }
  }

  claim if result is some(found) {
    judged.has(found.entry) and is_a_clear_day(found.entry, policy)
  }

  judged.filter_map(entry => clear_breach(entry, policy)).min_by(finding => finding.entry.level())
}

fn clear_breach(entry: Entry, policy: Policy) -> Finding? {
  claim if promises.exceeds(entry, policy, 2, 2) { result is not none }
  claim (result is not none) == is_a_clear_day(entry, policy)
  claim if result is some(found) { found.entry == entry }

  signal = try Signal.all.first_where(it => sample_of(entry, it).is_clearly_over(policy.limit(it)))
  Finding { entry, signal }
}

fn cut_for_day(entry: Entry, policy: Policy) -> Volume {
  claim result == cut_of(entry, policy)

  policy.cut_from(entry.level())
}
