// Reads the chart back from the page, with no help from the code that laid it out.
import test_tabs { BoundingBox, BrowserTab, css }

pub data PrintedRow { index: Int, x: F64, y: F64, radii: List<F64> }

pub fn numbers_in(text: Str) -> List<F64> {
  spaced = text.replace("px", " ").replace("(", " ").replace(")", " ").replace(",", " ")
  spaced.words().list().filter_map(word => word.to_float())
}

pub fn numbers_at(tab: BrowserTab, selector: Str, attribute: Str) -> List<F64> {
  numbers_in(tab.attribute(css(selector), attribute) else "")
}

pub fn printed_row(tab: BrowserTab, index: Int) -> PrintedRow {
  target = css(".dots path:nth-child({index + 1})")
  start = numbers_in(tab.attribute(target, "style") else "")
  radii = numbers_in(tab.attribute(target, "d") else "").chunks(16).map(dot => dot[2])
  PrintedRow { index, x: start[0], y: start[1], radii }
}

// From the top of the chart to the bottom.
pub fn printed_rows(tab: BrowserTab) -> List<PrintedRow> {
  List.filled_by(200, index => printed_row(tab, index)).sorted_by(row => row.y)
}

// Where a dot is printed, in pixels from the chart's corner.
pub fn dot_position(tab: BrowserTab, index: Int, place: Int) -> (F64, F64) {
  row = printed_row(tab, index)
  scale = tab.bounding_box(css("#chart")).width / 780.0
  ((row.x + 9.0 + 18.0 * F64(place)) * scale, row.y * scale)
}

pub fn dot_in_window(tab: BrowserTab, index: Int, place: Int) -> (F64, F64) {
  (chart, (x, y)) = (tab.bounding_box(css("#chart")), dot_position(tab, index, place))
  (chart.x + x, chart.y + y)
}

// The blocks in which each bib starts a solid stripe, once the rows are sorted by who was shouting.
pub fn printed_stripes(tab: BrowserTab) -> Map<Text, List<Int>> {
  bibs = tab.texts(css(".bib"))
  var stripes = Map<Text, List<Int>>()
  for block, rows in printed_rows(tab).chunks(40) {
    is_solid = List.filled_by(40, place => rows.all(row => row.radii[place] >= 4.5))
    for place in 1..40 {
      if is_solid[place] and not is_solid[place - 1] {
        stripes.get_or_insert(bibs[block * 40 + place], []).push(block)
      }
    }
  }

  stripes
}

pub fn is_inside(inner: BoundingBox, outer: BoundingBox) -> Bool {
  outer.x <= inner.x
    and inner.x + inner.width <= outer.x + outer.width
    and outer.y <= inner.y
    and inner.y + inner.height <= outer.y + outer.height
}
