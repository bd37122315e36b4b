fn line(cells: [Text; 4], late: Int = 0) -> DraftLine {
  DraftLine { provider: "Gmail", cells, late }
}

test "each cell goes to its own figure" {
  expect line(["1,000", "3", "2", "1"]).read().figures
    == Figures { sent: 1000, delayed: 3, bounced: 2, complaints: 1 }
}

test "blanks are only allowed if nothing was sent" {
  expect line(["0", "", "", ""]).read().figures is none
  expect line(["", "", "", ""]).mistake()?.column == :sent
  expect line(["10", "0", "", "0"]).mistake()?.column == :bounced
}

test "no figure can be more than was sent" {
  expect line(["10", "10", "10", "10"]).mistake() is none
  expect line(["10", "11", "0", "0"]).mistake()?.column == :delayed
  expect line(["0", "", "", "1"]).mistake()?.column == :complaints
}

test "a correction can't lose the day's late complaints" {
  expect line(["10", "0", "0", "7"], late: 3).mistake() is none
  expect line(["10", "0", "0", "8"], late: 3).mistake() is not none
  expect line(["0", "", "", ""], late: 1).mistake() is not none
}

test "a paste that doesn't fit changes nothing" {
  var lines: List<DraftLine> = [line(["", "", "", ""]), line(["", "", "", ""])]
  expect not paste(edit lines, 1, :sent, [["1"], ["2"]])
  expect not paste(edit lines, 0, :bounced, [["1", "2", "3"]])
  expect paste(edit lines, 1, :bounced, [["1", "2"]])
  expect lines.map(it => it.cells.join("|")) == ["|||", "||1|2"]
}
