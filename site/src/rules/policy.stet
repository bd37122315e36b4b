// The team's limits, and how boldly it wants to move.
import json { Json }
import ./entry { Signal, Volume }

pub type Percent = Decimal(2)
pub type Limit = Percent where 0.01 <= it <= 100
pub type RisePercent = Int where 10 <= it <= 100
pub type CutPercent = Int where 10 <= it <= 90
pub type JudgedDays = Int where 2 <= it <= 14
pub type LatePercent = Int where 0 <= it <= 80
pub type LongestGap = Int where 7 <= it <= 90

pub data Policy {
  complaint_limit: Limit = 0.10,
  bounce_limit: Limit = 2.00,
  delay_limit: Limit = 5.00,
  rise_percent: RisePercent = 50,
  cut_percent: CutPercent = 50,
  // How many of a provider's latest logged days have a say in its next allowance.
  judged_days: JudgedDays = 5,
  // The share of a day's complaints that are still to come when it's logged.
  late_percent: LatePercent = 40,
  // The most days that a provider can go without mail, and still rise.
  longest_gap: LongestGap = 14,
}

pub Policy is Json

pub fn Policy.limit(self, signal: Signal) -> Limit {
  match signal {
    :complaints => @complaint_limit
    :bounced => @bounce_limit
    :delayed => @delay_limit
  }
}

// The share of a volume that a cut leaves.
pub fn Policy.kept_percent(self) -> Int { 100 - @cut_percent }

// At least one message goes, or there would be no way to earn trust back.
pub fn Policy.cut_from(self, volume: Volume) -> Volume { max(1, volume * @kept_percent() / 100) }
