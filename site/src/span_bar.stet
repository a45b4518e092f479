// The bar that shows a topic's or a group's fewest and most marks against its minimum.
import ../../share/coverage { Standing }

// The number of marks at the far end of these bars. It's a multiple of 20, so its quarters are
// round.
pub fn scale_for(standings: [Standing]) -> Int {
  largest = standings.map(it => max(it.span.most, it.subject.target.minimum)).max() else 0
  max(1, largest.ceil_div(20)) * 20
}

fn percent(marks: Int, scale: Int) -> F64 { 100.0 * F64(marks) / F64(scale) }

pub view SpanBar(standing: Standing, scale: Int) {
  live span = standing.span
  live minimum = standing.subject.target.minimum

  <span
    class="track"
    class.short={standing.shortfall() > 0}
    role="img"
    aria-label="From {@span.fewest} to {@span.most} marks, with a minimum of {@minimum}"
  >
    <span class="avoidable" style.width="{percent(@span.most, scale)}%"></span>
    <span class="gap" style.width="{percent(@minimum, scale)}%"></span>
    <span class="certain" style.width="{percent(@span.fewest, scale)}%"></span>
    if @minimum > 0 {
      <span class="minimum" style.left="{percent(@minimum, scale)}%"></span>
    }
  </span>
}

pub view Axis(scale: Int) {
  <span class="axis" aria-hidden="true">
    for quarter in 0..=4 {
      <span style.left="{quarter * 25}%">"{scale * quarter / 4}"</span>
    }
  </span>
}

pub view Legend() {
  <ul class="legend" aria-label="Key">
    <li><span class="certain"></span>"Can't be avoided"</li>
    <li><span class="avoidable"></span>"Can be avoided"</li>
    <li><span class="gap"></span>"Shortfall"</li>
    <li><span class="minimum"></span>"Minimum"</li>
  </ul>
}

pub view Verdict(standing: Standing) {
  if standing.shortfall() > 0 {
    <span class="verdict badge danger">"{standing.shortfall()} short"</span>
  } else if standing.span.most == 0 {
    <span class="verdict badge">"Not examined"</span>
  } else if standing.span.fewest == 0 {
    <span class="verdict badge warning">"Skippable"</span>
  } else {
    <span class="verdict badge success">"Covered"</span>
  }
}
