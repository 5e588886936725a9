// Finds the columns' widths from what has to fit in them.
import ../table/spans { Span }

// The space between two columns.
pub const gutter = 800

// Something that needs this much room across these columns, such as a figure or a heading.
pub data Demand { span: Span, width: Size }

// The room across some columns, with the gutters between them.
pub spec fn room_across(widths: [Size], span: Span) -> Int {
  require span.end <= widths.size

  widths[span.first..span.end].sum() + gutter * (span.end - span.first - 1)
}

pub spec fn meets(widths: [Size], demand: Demand) -> Bool {
  demand.span.end <= widths.size and room_across(widths, demand.span) >= demand.width
}

pub spec fn is_no_narrower(widths: [Size], others: [Size]) -> Bool {
  widths.size == others.size and every at in 0..widths.size { widths[at] >= others[at] }
}

// Meets each demand in turn, by sharing what it lacks among its columns. Put those for single
// columns first, so that a spanning heading adds only what's still missing.
pub fn least_widths(column_count: Size, demands: [Demand]) -> List<Size> {
  require demands.all(demand => demand.span.end <= column_count)
  claim result.size == column_count
  claim every demand in demands { meets(result, demand) }

  var widths = List.filled(column_count, Size(0))
  for demand in demands { widen(edit widths, demand) }

  widths
}

fn widen(edit widths: List<Size>, demand: Demand) {
  require demand.span.end <= widths.size
  claim meets(widths, demand) and is_no_narrower(widths, old widths)

  span = demand.span
  var missing = demand.width - widths[span.first..span.end].sum() - gutter * (span.size() - 1)
  for at in span.first..span.end {
    // No column loses width, so the demands that were met stay met.
    invariant is_no_narrower(widths, old widths)
    invariant room_across(widths, span) + missing == demand.width

    share = max(missing, 0) / (span.end - at)
    widths[at] += share
    missing -= share
  }
}

// Shares out spare room by raising the narrowest columns first, so that they end up as even as
// they can be. None is raised past `limit`, since figures that are far apart are hard to compare.
pub fn spread(widths: [Size], spare: Size, limit: Size) -> List<Size> {
  claim is_no_narrower(result, widths)
  claim result.sum() <= widths.sum() + spare

  var level: Size = 0, too_high = limit + 1
  while too_high - level > 1 {
    invariant widths.sum(width => max(width, level)) <= widths.sum() + spare

    middle = (level + too_high) / 2
    if widths.sum(width => max(width, middle)) <= widths.sum() + spare {
      level = middle
    } else {
      too_high = middle
    }
  }

  widths.map(width => max(width, level))
}
