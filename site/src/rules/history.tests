import json
import ./helpers { history_of, january }

fn complaints(history: History) -> List<Int> {
  history.entries.map(entry => Int(entry.count(:complaints)))
}

fn three_days() -> History {
  history_of([Figures { sent: 10, complaints: 1 }, Figures { sent: 20 }, Figures { sent: 30 }])
}

test "days are kept in order, whichever is logged first" {
  var history = History()
  for day in [5, 2, 9, 3, 5] { history.record(january(day), 10, Figures { sent: 10 }) }
  expect history.entries.map(entry => Int(entry.date.day)) == [2, 3, 5, 9]
  expect history.latest(2).map(entry => Int(entry.date.day)) == [5, 9]
  history.remove(january(3))
  expect history.latest(7).map(entry => Int(entry.date.day)) == [2, 5, 9]
}

test "a late complaint goes to the day it was sent, and not the day it arrived" {
  var history = three_days()
  history.add_late(january(1), LateReport { arrived: january(3), count: 2 })
  expect complaints(history) == [3, 0, 0]
}

test "a late complaint needs a message to be about" {
  var history = three_days()
  report = LateReport { arrived: january(5), count: 10 }
  expect history.add_late(january(4), report) fails NothingSent {}
  expect history.add_late(january(1), report) fails TooManyComplaints {}
  expect history == three_days()
}

test "a correction keeps the day's allowance and its late complaints" {
  var history = three_days()
  history.add_late(january(2), LateReport { arrived: january(3), count: 5 })
  history.record(january(2), 999, Figures { sent: 18, complaints: 1 })
  expect complaints(history) == [1, 6, 0]
  expect history.on(january(2))?.allowed == 20
  expect history.record(january(2), 20, Figures { sent: 4 }) fails TooManyComplaints {}
}

test "looking back leaves out later days and later complaints" {
  var history = three_days()
  history.add_late(january(1), LateReport { arrived: january(3), count: 2 })
  history.add_late(january(1), LateReport { arrived: january(4), count: 4 })
  expect complaints(history.before(january(3))) == [3, 0]
}

test "saved text that breaks a rule can't be read" {
  saved = json.encode(three_days())
  expect json.try_decode<History>(saved) == three_days()
  expect json.try_decode<History>(saved.replace("2027-01-02", "2027-01-01")) is none
  expect json.try_decode<History>(saved.replace(`"complaints":1`, `"complaints":11`)) is none
}
