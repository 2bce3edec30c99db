// How a lot's germination has fallen over its tests.
import locale
import time
import ../../src/lots { ShownEntry }
import ../../src/seed { Test }
import ./wording

// The plot's edges, in the drawing's units. It's 100 high, so a unit is one percent.
const left = 40
const right = 320
const bottom = 115

// Returns the tests that count, oldest first. The history has its newest entry first, so of two
// tests on one day this keeps the correction.
pub fn tests_in(history: [ShownEntry]) -> List<Test> {
  var tests = List<Test>()
  for entry in history {
    :tested(entered) = entry.event else continue
    if not tests.any(kept => kept.tested_on == entered.tested_on) { tests.push(entered) }
  }

  tests.sorted_by(kept => kept.tested_on)
}

pub view GerminationChart(tests: List<Test>) {
  first = tests.first() else return
  last = tests.last() else return
  days = max(1, time.days_between(first.tested_on, last.tested_on))
  points = tests.map(
    it => (
      left + time.days_between(first.tested_on, it.tested_on) * (right - left) / days,
      bottom - it.germination.to_int(:half_up),
    )
  )

  <svg class="chart" viewBox="0 0 340 140" role="img" aria-label="Germination by test date">
    for level in [0, 50, 100] {
      <line x1={left} x2={right} y1={bottom - level} y2={bottom - level}/>
      <text x={left - 8} y={bottom - level + 3} text-anchor="end">"{level}%"</text>
    }
    for i in 1..points.size {
      <line
        class="trend"
        x1={points[i - 1].0}
        y1={points[i - 1].1}
        x2={points[i].0}
        y2={points[i].1}
      />
    }
    for i, point in points key i {
      <circle cx={point.0} cy={point.1} r="3.5">
        <title>
          "{wording.percent(tests[i].germination)} on {locale.date(tests[i].tested_on)}"
        </title>
      </circle>
    }
    <text x={left} y={bottom + 16}>{locale.date(first.tested_on)}</text>
    <text x={right} y={bottom + 16} text-anchor="end">{locale.date(last.tested_on)}</text>
  </svg>
}
