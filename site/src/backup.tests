import ./rules/entry { Figures, LateReport }
import ./rules/helpers { january, provider_of, warmup_of }

// Such a complaint would stay fresh, and the forecast would play out every day until it arrived.
test "a backup is refused if a complaint in it arrives later than tomorrow" {
  far_off = Date.of(9999, 12, 31) else panic("that's a date")
  for (arrived, is_read) in [(january(3), true), (january(4), false), (far_off, false)] {
    var warmup = warmup_of([provider_of("Gmail", 9000, [Figures { sent: 1000 }])])
    warmup.add_late("Gmail", january(1), LateReport { arrived, count: 20 })
    if is_read {
      expect read(write(warmup), january(2)) == warmup
    } else {
      expect read(write(warmup), january(2)) fails BadBackup.unreadable
    }
  }
}
