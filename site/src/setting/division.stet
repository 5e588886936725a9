// Chooses where to divide the columns of a table that's too wide.
import ../table/axis { Axis }
import ../table/spans { Span, heading_spans, span_with, spans_its_descendants, tile }
import ./gauge { Gauge }

// The columns of each part, or none if some column won't fit even alone.
pub fn divide(axis: Axis, gauge: Gauge, measure: Size) -> List<Span>? {
  claim (result is none) == has_overwide_column(axis, gauge, measure)
  claim if result is some(runs) {
    tile(runs, axis.size()) and every run in runs {
      gauge.width(run) <= measure and parts_no_fitting_heading(axis, gauge, measure, run.end)
    }
  }

  count = axis.size()
  for column in 0..count {
    if gauge.width(Span { first: column, end: column + 1 }) > measure { return none }
  }

  are_fair = fair_places(axis, gauge, measure)
  var runs = fill_parts(are_fair, gauge, measure, most: count)
    else panic("each column fits, and so does each heading that's kept whole")

  // The fullest part gives up columns for as long as that takes no more parts.
  while fill_parts(are_fair, gauge, measure, most: fullest(runs) - 1) is some(evener)
      and evener.size == runs.size {
    runs = evener
  }

  runs
}

fn fullest(runs: [Span]) -> Size {
  runs.map(run => run.size()).max() else panic("there's a part")
}

pub spec fn has_overwide_column(axis: Axis, gauge: Gauge, measure: Size) -> Bool {
  any column in 0..axis.size() {
    gauge.width(Span { first: Size(column), end: Size(column + 1) }) > measure
  }
}

// Any heading that has columns on both sides of this place is too wide to be a part by itself.
pub spec fn parts_no_fitting_heading(axis: Axis, gauge: Gauge, measure: Size, place: Int) -> Bool {
  every depth in 0..axis.levels.size { parts_none_at(axis, gauge, measure, place, Size(depth)) }
}

spec fn parts_none_at(axis: Axis, gauge: Gauge, measure: Size, place: Int, depth: Size) -> Bool {
  every heading: Span {
    if heading.first < place < heading.end and spans_its_descendants(axis, depth, heading) {
      gauge.width(heading) > measure
    }
  }
}

proof fn has_each_heading(axis: Axis, depth: Size, headings: [Span], heading: Span) {
  require tile(headings, axis.size()) and spans_its_descendants(axis, depth, heading)
  require every other in headings { spans_its_descendants(axis, depth, other) }
  claim headings.has(heading)

  spec same = headings[span_with(headings, axis.size(), heading.first)]
  prove heading.has(same.first) and heading.has(same.end - 1) and same.has(heading.end - 1)
}

// Whether the table may be divided just before each column, and after the last.
fn fair_places(axis: Axis, gauge: Gauge, measure: Size) -> List<Bool> {
  claim result.size == axis.size() + 1
  claim every place, is_fair in result {
    if is_fair { parts_no_fitting_heading(axis, gauge, measure, place) }
  }

  var are_fair = List.filled(axis.size() + 1, true)
  for depth in 0..axis.levels.size {
    invariant every place, is_fair in are_fair {
      if is_fair {
        every outer in 0..depth { parts_none_at(axis, gauge, measure, place, Size(outer)) }
      }
    }

    headings = heading_spans(axis, depth)
    spec before = are_fair
    for at, heading in headings {
      invariant every place, is_fair in are_fair {
        if is_fair {
          before[place] and every done in headings[..at] {
            if done.first < place < done.end { gauge.width(done) > measure }
          }
        }
      }

      if heading.size() > 1 and gauge.width(heading) <= measure {
        are_fair[heading.first + 1..heading.end].fill(false)
      }
    }

    prove every heading: Span {
      if spans_its_descendants(axis, depth, heading) { headings.has(heading) }
    } by {
      has_each_heading(axis, depth, headings, heading)
    }
  }

  are_fair
}

// Gives each part in turn as many columns as it can take, up to `most`. That never leaves the rest
// worse off, though a later start can need a "(continued)": a heading that's divided is too wide
// for one part anyway, and each of its columns has room for that word.
fn fill_parts(are_fair: [Bool], gauge: Gauge, measure: Size, most: Size) -> List<Span>? {
  require are_fair.size > 0
  claim if result is some(runs) {
    tile(runs, are_fair.size - 1)
      and every run in runs { gauge.width(run) <= measure and are_fair[run.end] }
  }

  count = are_fair.size - 1
  var runs = List<Span>(), first: Size = 0
  while first < count {
    var longest: Span? = none
    for end in first + 1..=min(first + most, count) {
      if not are_fair[end] { continue }
      if gauge.width(Span { first, end }) > measure { break }
      longest = Span { first, end }
    }

    run = try longest
    first = run.end
    runs.push(run)
  }

  runs
}
