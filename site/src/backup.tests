import ./rules/entry { Figures, LateReport }
import ./rules/helpers { january, provider_of, warmup_of }

// Gmail's log ends on January 1, and Yahoo's on `last_day`. Both have complaints about the 1st.
fn complained(arrived: [Date; 2], last_day: Size = 1) -> Warmup {
  var warmup = warmup_of([
    provider_of("Gmail", 9000, [Figures { sent: 1000 }]),
    provider_of("Yahoo", 9000, List.filled(last_day, Figures { sent: 1000 })),
  ])

  for i, name in ["Gmail", "Yahoo"] {
    warmup.add_late(name, january(1), LateReport { arrived: arrived[i], count: 20 })
  }

  warmup
}

// Such a complaint would stay fresh, and the forecast would play out every day until it arrived.
test "a backup is refused if a complaint in it arrives later than tomorrow" {
  far_off = Date.of(9999, 12, 31) else panic("that's a date")
  text = write(complained([each(january(4), far_off), january(2)]))
  expect read(text, january(2)) fails BadBackup.unreadable
}

test "complaints that are dated tomorrow came today, or on their own provider's last day" {
  (last_day, arrived) = each((1, 3), (3, 3), (4, 4))
  expect read(write(complained([january(4); 2], last_day: last_day)), january(3))
    == complained([january(3), january(arrived)], last_day: last_day)
}

test "complaints that aren't dated after today keep their dates" {
  warmup = complained([january(each(2, 3)); 2], last_day: each(1, 4))
  expect read(write(warmup), january(3)) == warmup
}
