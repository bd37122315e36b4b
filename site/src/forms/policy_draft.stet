// The team's policy while it's being typed.
import ../rules/policy {
  CutPercent, JudgedDays, LatePercent, Limit, LongestGap, Percent, Policy, RisePercent,
}
import ./typed

pub table Setting | label: Str                  | unit: Str | range: Str {
  complaint_limit | "Complaint limit"           | "%"       | "0.01 to 100"
  bounce_limit    | "Bounce limit"              | "%"       | "0.01 to 100"
  delay_limit     | "Delay limit"               | "%"       | "0.01 to 100"
  rise_percent    | "Daily rise"                | "%"       | "10 to 100"
  cut_percent     | "Cut"                       | "%"       | "10 to 90"
  judged_days     | "Days judged"               | "days"    | "2 to 14"
  late_percent    | "Complaints that come late" | "%"       | "0 to 80"
  longest_gap     | "Longest gap"               | "days"    | "7 to 90"
}

pub data OutOfRange { setting: Setting }

// There's a text for each Setting.
pub type Draft = [Text; 8]

pub fn draft_of(policy: Policy) -> Draft {
  [
    "{policy.complaint_limit}",
    "{policy.bounce_limit}",
    "{policy.delay_limit}",
    "{policy.rise_percent}",
    "{policy.cut_percent}",
    "{policy.judged_days}",
    "{policy.late_percent}",
    "{policy.longest_gap}",
  ]
}

pub fn read(draft: Draft) -> Policy fails OutOfRange {
  Policy {
    complaint_limit: limit(draft, :complaint_limit),
    bounce_limit: limit(draft, :bounce_limit),
    delay_limit: limit(draft, :delay_limit),
    rise_percent: whole(draft, :rise_percent, n => RisePercent.of(n)),
    cut_percent: whole(draft, :cut_percent, n => CutPercent.of(n)),
    judged_days: whole(draft, :judged_days, n => JudgedDays.of(n)),
    late_percent: whole(draft, :late_percent, n => LatePercent.of(n)),
    longest_gap: whole(draft, :longest_gap, n => LongestGap.of(n)),
  }
}

fn limit(draft: Draft, setting: Setting) -> Limit {
  percent = Percent.read(draft[Int(setting)].trim()) else fail OutOfRange { setting }
  Limit.of(percent) else fail OutOfRange { setting }
}

fn whole<T: Owned>(draft: Draft, setting: Setting, in_range: fn(Int) -> T?) -> T {
  number = typed.count(draft[Int(setting)]) else fail OutOfRange { setting }
  in_range(number) else fail OutOfRange { setting }
}

test "a policy reads back as it was written" (policy: Policy) {
  expect read(draft_of(policy)) == policy
}

test "each setting takes both ends of the range that it shows" {
  for setting in Setting.all {
    for end in setting.range.split_text(" to ") {
      var draft = draft_of(Policy {})
      draft[Int(setting)] = end
      expect read(draft) != Policy {}
    }
  }
}
