import ./series { Series }
import ../wording { short_date }

pub view Chart(series: Series, label: Str) {
  <figure class="chart" aria-label={label}>
    <div class="plot">
      for bar in series.bars {
        <div class="day" role="img" aria-label={bar.tip} data-tip={bar.tip}>
          <div
            class="bar"
            class.faded={bar.is_faded}
            data-tone={bar.tone}
            style.height="{series.percent(bar.value)}%"
          >
            if bar.late > 0 { <div class="late" style.height="{bar.late}%"></div> }
          </div>
        </div>
      }
      if series.bars.is_empty() { <p class="nothing">"Nothing logged yet"</p> }
      <div class="line" style.bottom="{series.percent(series.line)}%"></div>
    </div>
    <figcaption>
      <span>
        if series.bars.first() is some(bar) { {short_date(bar.date)} }
      </span>
      <span class="line-key">{series.line_label}</span>
      <span>
        if series.bars.size > 1 and series.bars.last() is some(bar) { {short_date(bar.date)} }
      </span>
    </figcaption>
  </figure>
}

pub view Legend() {
  <ul class="legend">
    <li><span class="bar" data-tone="sent"></span>"Sent"</li>
    <li><span class="bar" data-tone="planned"></span>"Planned"</li>
    <li><span class="bar" data-tone="within"></span>"Within the limit"</li>
    <li><span class="bar" data-tone="doubtful"></span>"Just over, or heading over"</li>
    <li><span class="bar" data-tone="over"></span>"Clearly over"</li>
    <li><span class="bar" data-tone="over"><span class="late"></span></span>"Came late"</li>
    <li><span class="bar faded" data-tone="within"></span>"No longer judged"</li>
  </ul>
}
