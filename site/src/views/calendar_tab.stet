// When the customer's mail goes, and what's forecast for each of those days.
import fields
import locale
import time { Date }
import extra/data_table
import ../forms/dialogs
import ./removable_row { RemovableRow }
import ../state
import ../rules/warmup { Break, Mailing, Weekday }
import ../wording { break_dates, calendar_date, days, who_is_silent }

pub view CalendarTab() {
  <div class="columns calendar">
    <div class="stack">
      <WeekdayPanel/>
      <Breaks/>
      <Mailings/>
    </div>
    <ForecastDays/>
  </div>
}

view WeekdayPanel() {
  chosen = Weekday.all.filter(it => state.warmup.weekdays.has(it))

  <section class="panel weekdays">
    <header class="panel-head">
      <h2>"Weekdays"</h2>
      <button on.click={dialogs.open(:weekdays)}>"Change weekdays"</button>
    </header>
    <p class="hint">
      if chosen.size == Weekday.all.size {
        "Mail goes on all seven weekdays."
      } else {
        "Mail goes on {locale.list(chosen.map(it => "{it.label}s"))}."
      }
    </p>
  </section>
}

view Breaks() {
  live breaks = state.warmup.breaks.sorted_by(it => (it.first, it.last))

  <section class="panel breaks">
    <header class="panel-head">
      <h2>"Breaks"</h2>
      <button on.click={dialogs.open(:new_break)}>"Add a break"</button>
    </header>
    if @breaks.is_empty() { <p class="hint">"There are no breaks."</p> }
    <ul class="list" tabindex="-1">
      for i, it in @breaks key i {
        dates = break_dates(it, state.today)
        <RemovableRow
          title={dates}
          detail={days(time.days_between(it.first, it.last) + 1)}
          name="the break of {dates}"
          on.remove={remove_break(it, value)}
        />
      }
    </ul>
  </section>
}

fn remove_break(removed: Break, news: Str) {
  state.change(news, warmup => warmup.remove_break(removed))
}

view Mailings() {
  live mailings = state.warmup.mailings.sorted_by(it => it.date)

  <section class="panel mailings">
    <header class="panel-head">
      <h2>"Special mailings"</h2>
      <button on.click={dialogs.open(:new_mailing)}>"Add a special mailing"</button>
    </header>
    if @mailings.is_empty() { <p class="hint">"There are no special mailings."</p> }
    <ul class="list" tabindex="-1">
      for i, it in @mailings key i {
        (date, total) = (calendar_date(it.date, state.today), it.total.with_commas())
        <RemovableRow
          title={date}
          detail="{total} in all"
          name="the special mailing of {total} on {date}"
          on.remove={remove_mailing(it, value)}
        />
      }
    </ul>
  </section>
}

fn remove_mailing(removed: Mailing, news: Str) {
  state.change(news, warmup => warmup.remove_mailing(removed))
}

// `silence` names the providers that are silent that day, if any are.
data Row { date: Date, silence: Text?, on_new: Int, on_old: Int, total: Int }

Row is fields.Fields

const columns = [
  data_table.column("date", "Day", sortable: false),
  data_table.column("on_new", "New address", sortable: false),
  data_table.column("on_old", "Old address", sortable: false),
  data_table.column("total", "Total", sortable: false),
]

view ForecastDays() {
  live rows = state.forecast.days.map(plan => {
    Row {
      date: plan.date,
      silence: who_is_silent(plan),
      on_new: plan.on_new,
      on_old: plan.on_old,
      total: plan.total,
    }
  })

  live table = data_table.table(@rows, row => "{row.date}", columns)

  <section class="panel">
    <h2>"Forecast"</h2>
    <p class="hint">"Each sending day until every list has moved, if all of them are clean."</p>
    <data_table.Table table={@table} label="Forecast" class="forecast">
      view cell(row, field) {
        match field {
          "date" => {
            "{calendar_date(row.date, state.today)}"
            if row.silence is some(words) { <small class="silence">{words}</small> }
          }
          "on_new" => <strong class="on-new">{row.on_new.with_commas()}</strong>
          "on_old" => "{row.on_old.with_commas()}"
          else => "{row.total.with_commas()}"
        }
      }
    </data_table.Table>
    if @table.page_count > 1 { <data_table.Footer table={@table}/> }
  </section>
}
