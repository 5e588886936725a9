// Sets a table across the page: how wide its stub and columns are, and how its headings wrap.
import ../table/arrangement { Arrangement }
import ../table/axis { Axis, path_of }
import ../table/dataset { Dataset }
import ../table/grid { Grid }
import ../table/spans { Span, heading_spans, spans_its_descendants, tile, whole_span }
import ../table/stub { Line, figures_depth }
import ./columns { Column, Needs, are_side_by_side, have_room, set_columns }
import ./metrics { Style, em, least_width, spell, width_of, wrap }
import ./widths { gutter }

// Each depth of the stub is indented this much, and the later lines of a label hang by as much.
pub const indent = 900
pub const continued = "(continued)"

// A row's label isn't wrapped any narrower than this, since that would only make the table long.
const narrowest_label = 7 * em

// `depth` is that of its level in the outline, or none for the dataset's own heading. The lines of
// one that `is_continued` from an earlier part end by saying so.
pub data ColumnHeading { depth: Size?, span: Span, lines: List<Text>, is_continued: Bool }

pub data Frame {
  grid: Grid,
  // The stub's width with the gutter after it, which is where the columns start.
  columns_start: Size,
  columns: List<Column>,
  width: Size,
  // The narrowest that this arrangement can be set.
  least_width: Size,
  // The column headings from the top down: the dataset's own, if any, and then those of each level.
  tiers: List<List<ColumnHeading>>,
  stub_head: List<Text>,
  // The wrapped labels of the stub, by depth and label.
  stub_labels: Map<(Size, Int), List<Text>>,
}

// A table that's too wide for the measure is set as narrow as it can be, and never any narrower.
// In a later part of a table, `carried` is how many headings go on from the part before.
pub fn Frame.new(
  dataset: Dataset,
  arrangement: Arrangement,
  measure: Size,
  carried: Size = 0,
) -> Frame {
  require arrangement.level_count() == dataset.levels.size
  claim result.grid.shows(dataset, arrangement)
  claim every path in result.grid.rows.paths {
    any fact in dataset.facts { path == path_of(fact, arrangement.rows) }
  }

  claim have_room(result.columns, dataset, result.grid)
  claim result.is_set_to(measure)
  claim result.is_headed_as(dataset, arrangement, carried) and result.has_stub_of(dataset)

  grid = Grid(dataset, arrangement)
  needs = Needs(dataset, grid, carried)
  stub = stub_needs(dataset, grid.rows, needs.width())
  columns_start = max(stub.least, min(stub.unwrapped, measure - needs.width()))
  columns = set_columns(dataset, grid, needs, max(measure - columns_start - needs.width(), 0))
  width = columns_start + columns[columns.size - 1].right
  tiers = wrap_tiers(dataset, grid.columns, columns, carried)
  stub_head = wrap(stub_title(dataset, grid.rows), columns_start - gutter)
  stub_labels = wrap_stub(dataset, grid.rows, columns_start - gutter, width)
  least_width = stub.least + needs.width()
  Frame { grid, columns_start, columns, width, least_width, tiers, stub_head, stub_labels }
}

// Its columns are side by side up to its right edge, which is only past the measure if it has to
// be.
pub spec fn Frame.is_set_to(self, measure: Size) -> Bool {
  @columns.size == @grid.columns.size()
    and are_side_by_side(@columns)
    and @width == @columns_start + @columns[@columns.size - 1].right
    and @least_width <= @width <= max(measure, @least_width)
}

// The dataset's heading, if any, has the top tier to itself. Then each level of the columns has
// one.
pub spec fn Frame.is_headed_as(
  self,
  dataset: Dataset,
  arrangement: Arrangement,
  carried: Size,
) -> Bool {
  @grid.columns.levels == arrangement.columns
    and are_tiers_of(@tiers, dataset, @grid.columns, carried)
}

spec fn are_tiers_of(
  tiers: [List<ColumnHeading>],
  dataset: Dataset,
  axis: Axis,
  carried: Size,
) -> Bool {
  above = if dataset.heading is none { 0 } else { 1 }
  tiers.size == above + axis.levels.size
    and (if dataset.heading is some(text) { is_lone_tier(tiers[0], text, axis) })
    and every depth in 0..axis.levels.size {
      is_tier_of(tiers[above + depth], dataset, axis, Size(depth), carried)
    }
}

spec fn is_lone_tier(tier: [ColumnHeading], text: Str, axis: Axis) -> Bool {
  tier.size == 1
    and tier[0].depth is none
    and tier[0].span == Span { first: 0, end: axis.size() }
    and not tier[0].is_continued
    and spell(tier[0].lines, text)
}

// Each column is under just one heading, which spans its own descendants and has their label.
spec fn is_tier_of(
  tier: [ColumnHeading],
  dataset: Dataset,
  axis: Axis,
  depth: Size,
  carried: Size,
) -> Bool {
  tile(tier.map(heading => heading.span), axis.size()) and every heading in tier {
    heading.depth == depth
      and spans_its_descendants(axis, depth, heading.span)
      and heading.is_continued == (heading.span.first == 0 and depth < carried)
      and heading.names(dataset, axis.levels[depth], axis.paths[heading.span.first][depth])
  }
}

// Whether it has this label's words, and no others but a "(continued)" that's due.
pub spec fn ColumnHeading.names(self, dataset: Dataset, level: Int, label: Int) -> Bool {
  dataset.levels.get(level) is some(it)
    and it.labels.get(label) is some(text)
    and if @is_continued {
      spell(@lines, text.bytes + " (continued)".bytes)
    } else {
      spell(@lines, text)
    }
}

// The stub has the words of each row's label at each depth.
pub spec fn Frame.has_stub_of(self, dataset: Dataset) -> Bool {
  is_stub_of(@stub_labels, dataset, @grid.rows)
}

spec fn is_stub_of(labels: Map<(Size, Int), List<Text>>, dataset: Dataset, rows: Axis) -> Bool {
  every path in rows.paths {
    every depth, label in path {
      labels.get((Size(depth), label)) is some(lines)
        and spell_label(lines, dataset, rows.levels[depth], label)
    }
  }
}

spec fn spell_label(lines: [Text], dataset: Dataset, level: Int, label: Int) -> Bool {
  dataset.levels.get(level) is some(it)
    and it.labels.get(label) is some(text)
    and spell(lines, text)
}

// Whatever heading stands over a column has the words of that column's own label.
pub proof fn headings_name_their_columns(
  frame: Frame,
  dataset: Dataset,
  arrangement: Arrangement,
  carried: Size,
  column: Size,
) {
  require frame.is_headed_as(dataset, arrangement, carried) and column < frame.grid.columns.size()
  claim every tier in frame.tiers {
    every heading in tier {
      if heading.span.has(column) and heading.depth is some(depth) {
        depth < arrangement.columns.size
          and heading.names(
            dataset,
            arrangement.columns[depth],
            frame.grid.columns.paths[column][depth],
          )
      }
    }
  }
}

pub fn Frame.label_lines(self, line: Line) -> [Text] {
  label = @grid.rows.paths[line.row].get(line.depth) else return []
  @stub_labels[(line.depth, label)]
}

pub fn stub_style(rows: Axis, depth: Size) -> Style {
  if depth == figures_depth(rows) { :roman } else if depth == 0 { :bold } else { :italic }
}

// Both of these include the gutter.
pub data StubNeeds { least: Size, unwrapped: Size }

fn stub_needs(dataset: Dataset, rows: Axis, columns_width: Int) -> StubNeeds {
  if rows.levels.is_empty() { return StubNeeds { least: 0, unwrapped: 0 } }
  title = stub_title(dataset, rows)
  var least = least_width(title) + gutter, unwrapped = width_of(title) + gutter
  for (depth, label) in labels_in(rows) {
    needs = label_needs(dataset, rows, depth, label)
    if depth == figures_depth(rows) {
      least = max(least, needs.least)
      unwrapped = max(unwrapped, needs.unwrapped)
    } else {
      // A heading has no figures beside it, so it may run on under the columns.
      least = max(least, needs.least - columns_width)
    }
  }

  StubNeeds { least, unwrapped }
}

// This takes in the label's indent, and the gutter or the "(continued)" that follows it.
pub fn label_needs(dataset: Dataset, rows: Axis, depth: Size, label: Int) -> StubNeeds {
  text = dataset.levels[rows.levels[depth]].labels[label]
  style = stub_style(rows, depth)
  whole = width_of(text, style)
  narrowest = min(whole, max(least_width(text, style) + indent, narrowest_label))
  around = depth * indent + if depth == figures_depth(rows) { gutter } else { continued_width() }
  StubNeeds { least: narrowest + around, unwrapped: whole + around }
}

// A heading always leaves room to say that it's continued, so it's as high on every page.
fn wrap_stub(
  dataset: Dataset,
  rows: Axis,
  stub_width: Int,
  table_width: Int,
) -> Map<(Size, Int), List<Text>> {
  claim is_stub_of(result, dataset, rows)

  var wrapped = Map<(Size, Int), List<Text>>()
  for (depth, label) in labels_in(rows) {
    text = dataset.levels[rows.levels[depth]].labels[label]
    style = stub_style(rows, depth)
    right = if depth == figures_depth(rows) { stub_width } else { table_width - continued_width() }
    room = right - depth * indent
    wrapped[(depth, label)] =
      wrap(text, if width_of(text, style) <= room { room } else { room - indent }, style)
  }

  wrapped
}

// "(continued)" is as wide in italics as in roman, so a heading can be measured as one text.
pub fn heading_text(take label: Text, is_continued: Bool) -> Text {
  if is_continued { "{label} {continued}" } else { label }
}

pub fn continued_width() -> Size { width_of(" {continued}", :italic) }

// Each depth and label that the stub prints.
pub fn labels_in(rows: Axis) -> Set<(Size, Int)> {
  claim every path in rows.paths {
    every depth, label in path { result.has((Size(depth), label)) }
  }

  var labels = Set<(Size, Int)>()
  for path in rows.paths {
    for depth, label in path { labels.add((depth, label)) }
  }

  labels
}

pub fn stub_title(dataset: Dataset, rows: Axis) -> Text {
  rows.levels.filter_map(level => dataset.levels[level].name).join(", ")
}

fn wrap_tiers(
  dataset: Dataset,
  axis: Axis,
  columns: [Column],
  carried: Size,
) -> List<List<ColumnHeading>> {
  claim are_tiers_of(result, dataset, axis, carried)

  var tiers = List.filled_by(axis.levels.size, depth => {
    heading_spans(axis, depth).map(span => {
      is_continued = span.first == 0 and depth < carried
      text = heading_text(axis.label(dataset, span.first, depth), is_continued)
      wrap_heading(text, depth, span, columns, is_continued)
    })
  })

  if dataset.heading is some(heading) {
    tiers.insert(0, [wrap_heading(heading, none, whole_span(axis), columns, is_continued: false)])
  }

  tiers
}

fn wrap_heading(
  text: Str,
  depth: Size?,
  span: Span,
  columns: [Column],
  is_continued: Bool,
) -> ColumnHeading {
  width = columns[span.end - 1].right - columns[span.first].left
  ColumnHeading { depth, span, lines: wrap(text, width), is_continued }
}
