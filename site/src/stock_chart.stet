// Every badge's loans as bars, with a line through the time that was asked about.
import ../../src/overview { Chart }
import ../../src/spans { Span }
import ./chart_scale { Scale }
import ./times

pub view StockChart(chart: Chart, picked: Int?) {
  scale = chart_scale.around(chart.at, chart.now, chart.zoom) else return

  <div role="group" aria-label="Every badge over time">
    <div class="lane axis">
      <span></span>
      <span>{times.short(chart.at)}</span>
      <div class="track">
        for tick in scale.ticks key tick.at {
          <span class="tick" style.left="{scale.percent(tick.at)}%">{tick.label}</span>
        }
      </div>
    </div>
    for lane in chart.lanes {
      <div class="lane" class.picked={lane.number == picked}>
        <a class="tag" href="/badges/{lane.number}" aria-label="Timeline of badge {lane.number}">
          "{lane.number}"
        </a>
        <span class="holder" class.muted={lane.holder is none}>{lane.holder?.name else "—"}</span>
        <div class="track">
          for tick in scale.ticks key tick.at {
            <span class="tick" style.left="{scale.percent(tick.at)}%"></span>
          }
          for i, span in lane.spans key i { <Bar span={span} scale={scale} now={chart.now}/> }
          <span class="cursor" style.left="{scale.percent(chart.at)}%"></span>
        </div>
      </div>
    }
  </div>
}

view Bar(span: Span, scale: Scale, now: Moment) {
  end = span.to else now

  if end < scale.start or span.from >= scale.end { return }

  who = if span.status is :out { span.worker?.name else "" } else { span.status.title }
  description = "{who}, {times.period(span.from, span.to)}"

  <span
    class="bar is-{span.status.name}"
    class.lapse={span.is_lapse}
    style.left="{scale.percent(span.from)}%"
    style.width="{scale.percent(end) - scale.percent(span.from)}%"
    role="img"
    aria-label={description}
    data-tip={description}
  >
    if span.status is not :to_clear { <span>{who}</span> }
  </span>
}

pub view Legend() {
  <div class="row legend">
    <span><i class="bar is-out"></i>"With a worker"</span>
    <span><i class="bar is-to_clear"></i>"Waiting to be cleared"</span>
    <span><i class="bar is-lost"></i>"Lost"</span>
    <span><i class="bar is-out lapse"></i>"Not cleared first"</span>
  </div>
}
