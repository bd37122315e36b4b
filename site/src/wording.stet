// How dates, rates and decisions are put into words.
import locale
import time { Date }
import ./rules/allowance { Allowance, Finding }
import ./rules/entry { Signal, max_messages }
import ./rules/flood { Flood }
import ./rules/plan { Plan }
import ./rules/policy { Policy }
import ./rules/provider { Verdict }
import ./rules/rates { Sample }
import ./rules/silence { Silence }
import ./rules/standing { Standing, sample_of }
import ./rules/warmup { Break, Refusal, Warmup }

pub fn short_date(date: Date) -> Text { locale.date(date, :month_and_day) }

pub fn long_date(date: Date) -> Text { locale.date(date, :long) }

pub fn weekday_date(date: Date) -> Text {
  "{locale.date(date, :short_weekday)}, {short_date(date)}"
}

// The calendar reaches into other years, whose dates could pass for this one's.
pub fn calendar_date(date: Date, today: Date) -> Text {
  if date.year == today.year { weekday_date(date) } else { "{weekday_date(date)}, {date.year}" }
}

pub fn break_dates(it: Break, today: Date) -> Text {
  first = calendar_date(it.first, today)
  if it.first == it.last { first } else { "{first} to {calendar_date(it.last, today)}" }
}

pub fn days(count: Int) -> Text { count.with_noun("day", "days") }

// Says how far off a day is, as in "tomorrow" or "in 12 days".
pub fn distance(date: Date, today: Date) -> Text {
  gap = time.days_between(today, date)
  match gap {
    0 => "today"
    1 => "tomorrow"
    -1 => "yesterday"
    else => if gap > 0 { "in {days(gap)}" } else { "{days(-gap)} ago" }
  }
}

pub fn counted(count: Int, signal: Signal) -> Text {
  "{count.with_commas()} {if count == 1 { signal.one } else { signal.many }}"
}

pub fn explain(allowance: Allowance, verdict: Verdict, policy: Policy) -> Text {
  match allowance.reason {
    :first_day if allowance.added > 0 => {
      "Nothing is logged yet, and the starting volume is nearly enough. {addition(allowance)}"
    }
    :first_day => "Nothing is logged yet, so this is the starting volume."
    :clean => "Every rate is within its limit."
    :whole_list if allowance.added > 0 => "Every rate is within its limit. {addition(allowance)}"
    :whole_list => "Every rate is within its limit, and the whole list can go."
    :small_sample(sent, needed) => {
      "Clean so far, but it takes {needed.with_commas()} messages to tell and there are only "
        + "{sent.with_commas()}. So this is half a step."
    }
    :unused(most_used) => {
      "The last allowance wasn't used. The most used lately is {most_used.with_commas()}."
    }
    :heading_over(finding) => {
      "{evidence(finding)}. With more still to come, that's heading over {limit(finding.signal, policy)}."
    }
    :maybe_chance(finding) => {
      "{evidence(finding)}. That's over {limit(finding.signal, policy)}, but could be chance."
    }
    :old_day_over(finding) => {
      "{evidence(finding)}. That's an old day, but it's over {limit(finding.signal, policy)} and the news is fresh."
    }
    :clearly_over(finding) => {
      "{evidence(finding)}. That's clearly over {limit(finding.signal, policy)}.{cut(finding, verdict, policy)}"
    }
    :over_together(finding, sample) => {
      "The last few days together had {tally(sample, finding.signal)}. That's clearly over "
        + "{limit(finding.signal, policy)}.{cut(finding, verdict, policy)}"
    }
    :flooded(flood) => explain_flood(flood, verdict, policy)
    :silent(silence) => explain_silence(silence, verdict, policy)
  }
}

fn addition(allowance: Allowance) -> Text {
  noun = if allowance.added == 1 { "message was" } else { "messages were" }
  "{allowance.added.with_commas()} {noun} added to finish the list."
}

fn explain_silence(silence: Silence, verdict: Verdict, policy: Policy) -> Text {
  effect = if verdict == :fall { "is cut from {silence.level.with_commas()}" } else { "holds" }
  "This comes {days(silence.gap)} after its last logged mail, on {short_date(silence.last_mail)}. "
    + "That's beyond the longest gap of {days(policy.longest_gap)}, so the volume {effect}."
}

fn explain_flood(flood: Flood, verdict: Verdict, policy: Policy) -> Text {
  (batch, from) = (flood.batch, flood.from.with_commas())
  effect = if verdict == :fall {
    "drops to {policy.kept_percent()}% of {from}"
  } else {
    "has already been cut from {from}"
  }

  "{short_date(flood.entry.date)} has just had {batch.count.with_commas()} late complaints in "
    + "{batch.sent.with_commas()} ({batch.rate()}%). That's an old day, but those alone are clearly "
    + "over {limit(:complaints, policy)}. The volume {effect}."
}

pub table standing_text(standing: Standing) -> Str {
  :within       => "Within limits"
  :heading_over => "Heading over"
  :over         => "Just over"
  :clearly_over => "Clearly over"
}

pub fn not_a_volume(label: Str) -> Text {
  "{label} has to be a whole number from 1 to {max_messages.with_commas()}."
}

pub table refusal_text(refusal: Refusal) -> Str {
  :no_such_provider => "A provider was renamed or removed meanwhile. Close this and open it again."
  :name_taken       => "There's already a provider with that name."
  :last_provider    => "A warm-up needs at least one provider."
}

// A plan for later than tomorrow has time to change.
pub fn reminder(plan: Plan, today: Date) -> Text? {
  if time.days_between(today, plan.date) <= 1 { return none }
  "Check again that morning, since late complaints can lower this plan."
}

pub fn who_is_silent(plan: Plan) -> Text? {
  names = plan.shares.filter(share => share.is_silent).map(share => share.provider)
  if names.is_empty() { return none }
  "{locale.list(names)} {if names.size == 1 { "is" } else { "are" }} silent"
}

// The plan as a message to whoever sends the mail.
pub fn plan_text(plan: Plan, warmup: Warmup, today: Date) -> Text {
  var text = "{weekday_date(plan.date)}: {plan.on_new.with_commas()} from {warmup.new_address}, "
    + "{plan.on_old.with_commas()} from {warmup.old_address}\n"
  for share in plan.shares {
    text += "{share.provider} ({share.verdict.name}): "
    text += "{share.on_new.with_commas()} new, {share.on_old.with_commas()} old\n"
  }

  if reminder(plan, today) is some(words) { text += "{words}\n" }
  text
}

fn evidence(finding: Finding) -> Text {
  sample = sample_of(finding.entry, finding.signal)
  late = if finding.signal == :complaints { finding.entry.late_complaints() } else { 0 }
  aside = if late > 0 { ", counting {late.with_commas()} that came late" } else { "" }
  "{short_date(finding.entry.date)} had {tally(sample, finding.signal)}{aside}"
}

pub fn tally(sample: Sample, signal: Signal) -> Text {
  "{counted(sample.count, signal)} in {sample.sent.with_commas()} ({sample.rate()}%)"
}

fn limit(signal: Signal, policy: Policy) -> Text { "the {policy.limit(signal)}% limit" }

fn cut(finding: Finding, verdict: Verdict, policy: Policy) -> Text {
  if verdict != :fall { return " The volume has already been cut." }
  " The volume drops to {policy.kept_percent()}% of {finding.entry.level().with_commas()}."
}
