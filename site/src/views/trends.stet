// Each provider's volume and rates, day by day.
import ./badges { VerdictBadge }
import ./chart { Chart, Legend }
import ../rules/entry { Signal }
import ./series { provider_rates, provider_volume }
import ../state
import ../wording { short_date }

pub view Trends() {
  <Legend/>
  for position, provider in state.warmup.providers key provider.name {
    finish = state.forecast.outlooks[position].finish
    <section class="panel trend" aria-label={provider.name}>
      <header>
        <h2>{provider.name}</h2>
        <VerdictBadge verdict={state.plan.shares[position].verdict}/>
        <span class="hint">
          "Whole list {if finish < state.plan.date { "since" } else { "from" }} {short_date(finish)}"
        </span>
      </header>
      <div class="charts">
        <div>
          <h3>"Volume"</h3>
          <Chart
            id="volume-{position}"
            series={provider_volume(state.warmup, position, state.forecast)}
            label="{provider.name} volume"
          />
        </div>
        for signal in reverse Signal.all {
          <div>
            <h3>{signal.label}</h3>
            <Chart
              id="rate-{signal.name}-{position}"
              series={provider_rates(provider, signal, state.plan.date, state.warmup.policy)}
              label="{provider.name} {signal.name}"
            />
          </div>
        }
      </div>
    </section>
  }
}
