// A day's log while it's being typed.
import time { Date }
import ../rules/entry { Count, Figures, max_messages }
import ./typed
import ../rules/warmup { Line, Warmup }

pub table Column | label: Str {
  sent           | "Sent"
  delayed        | "Delayed"
  bounced        | "Bounced"
  complaints     | "Complaints"
}

// There's a cell for each Column. `late` is how many late complaints the day already has.
pub data DraftLine { key provider: Text, cells: [Text; 4], late: Int = 0 }

pub data Mistake { column: Column, message: Text }

pub fn blank_draft(warmup: Warmup) -> List<DraftLine> {
  warmup.providers.map(it => DraftLine { provider: it.name, cells: ["", "", "", ""] })
}

pub fn draft_of(warmup: Warmup, date: Date) -> List<DraftLine> {
  warmup.providers.map(provider => {
    entry = provider.history.on(date)
      else return DraftLine { provider: provider.name, cells: ["0", "", "", ""] }
    it = entry.figures
    DraftLine {
      provider: provider.name,
      cells: ["{it.sent}", "{it.delayed}", "{it.bounced}", "{it.complaints}"],
      late: entry.late_complaints(),
    }
  })
}

pub spec fn DraftLine.says(self, column: Column, count: Count) -> Bool {
  cell = @cells[Int(column)]
  not cell.is_blank() and typed.count(cell) == count
}

// Whether the cells are the figures of a day with mail, and leave room for its late complaints.
pub spec fn DraftLine.spells(self, figures: Figures) -> Bool {
  @says(:sent, figures.sent)
    and @says(:delayed, figures.delayed)
    and @says(:bounced, figures.bounced)
    and @says(:complaints, figures.complaints)
    and figures.complaints + @late <= figures.sent
}

// A blank isn't taken for 0, or a forgotten figure would pass for a clean day and earn a rise.
pub fn DraftLine.read(self) -> Line fails Mistake {
  claim if succeeds {
    result.provider == @provider
      and if result.figures is some(figures) { @spells(figures) } else { @says(:sent, 0) }
  }

  claim every figures: Figures {
    if @spells(figures) { succeeds }
  }

  sent = @number(:sent)
  delayed = @trouble(:delayed, sent)
  bounced = @trouble(:bounced, sent)
  complaints = @trouble(:complaints, sent)
  if complaints + @late > sent {
    message = "This day also has {@late.with_noun("late complaint", "late complaints")}, "
      + "and there can't be more complaints than messages."
    fail Mistake { column: :sent, message }
  }

  figures = if sent == 0 { none } else { some(Figures { sent, delayed, bounced, complaints }) }
  Line { provider: @provider, figures }
}

pub fn DraftLine.mistake(self) -> Mistake? {
  _ = @read() catch mistake { return mistake }
  none
}

fn DraftLine.trouble(self, column: Column, sent: Count) -> Count {
  claim if succeeds { result <= sent }

  if sent == 0 and @cells[Int(column)].is_blank() { return 0 }
  count = @number(column)
  if count > sent {
    fail Mistake { column, message: "{column.label} can't be more than Sent." }
  }

  count
}

fn DraftLine.number(self, column: Column) -> Count {
  cell = @cells[Int(column)]
  if cell.is_blank() {
    fail Mistake { column, message: "Fill in {column.label}, with 0 for none." }
  }

  typed.count(cell) else fail Mistake {
    column,
    message: "{column.label} has to be a whole number from 0 to {max_messages.with_commas()}.",
  }
}

// Lays a spreadsheet's cells over the draft. If they don't all fit, none is taken.
pub fn paste(edit lines: List<DraftLine>, top: Size, left: Column, block: [List<Text>]) -> Bool {
  fits =
    top + block.size <= lines.size and block.all(row => Int(left) + row.size <= Column.all.size)
  if not fits { return false }

  for down, row in block {
    for across, cell in row { lines[top + down].cells[Int(left) + across] = cell }
  }

  true
}
