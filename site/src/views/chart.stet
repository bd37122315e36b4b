import widgets/list_keys
import ./series { Series }
import ../wording { short_date }

// Tab stops once at a chart, and the arrow keys go from day to day.
pub view Chart(id: HtmlName, series: Series, label: Str) {
  var visited: Size = 0
  live stop = min(@visited, max(0, series.bars.size - 1))

  fn go_from(position: Size, event: KeyEvent) {
    move = list_keys.move_for(event.key, :row) else return
    event.prevent_default()
    next = list_keys.item_after(move, position, series.bars.size, :stop, _ => true) else return
    @visited = next
    Window.focus("{id}-{next}")
  }

  <figure class="chart" aria-label={label}>
    <div class="plot">
      for position, bar in series.bars {
        <div
          id="{id}-{position}"
          class="day"
          role="img"
          tabindex={if position == @stop { 0 } else { -1 }}
          aria-label={bar.tip}
          data-tip={bar.tip}
          on.keydown={go_from(position, event)}
        >
          <div
            class="bar"
            class.faded={bar.is_faded}
            data-tone={bar.tone}
            style.height="{series.percent(bar.value)}%"
          >
            if bar.late > 0 { <div class="late" style.height="{bar.late}%"></div> }
          </div>
        </div>
      }
      if series.bars.is_empty() { <p class="nothing">"Nothing logged yet"</p> }
      <div class="line" style.bottom="{series.percent(series.line)}%"></div>
    </div>
    <figcaption>
      <span>
        if series.bars.first() is some(bar) { {short_date(bar.date)} }
      </span>
      <span class="line-key">{series.line_label}</span>
      <span>
        if series.bars.size > 1 and series.bars.last() is some(bar) { {short_date(bar.date)} }
      </span>
    </figcaption>
  </figure>
}

pub view Legend() {
  <ul class="legend">
    <li><span class="bar" data-tone="sent"></span>"Sent"</li>
    <li><span class="bar" data-tone="planned"></span>"Planned"</li>
    <li><span class="bar" data-tone="within"></span>"Within the limit"</li>
    <li><span class="bar" data-tone="doubtful"></span>"Just over, or heading over"</li>
    <li><span class="bar" data-tone="over"></span>"Clearly over"</li>
    <li><span class="bar" data-tone="neutral"><span class="late"></span></span>"Came late"</li>
    <li><span class="bar faded" data-tone="within"></span>"No longer judged"</li>
  </ul>
}
