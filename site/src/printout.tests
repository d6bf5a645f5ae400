// Reads back what the page has drawn, with no help from the code that laid the chart out.
import test_tabs { BoundingBox, BrowserTab, css }
import ./attempt { Attempt }
import ./buckle { pose }
import ./damage { damage_report }
import ./models { stripe_starts }

pub data PrintedRow { index: Int, x: F64, y: F64, radii: List<F64> }

pub fn numbers_in(text: Str) -> List<F64> {
  spaced = text.replace("px", " ").replace("(", " ").replace(")", " ").replace(",", " ")
  spaced.words().list().filter_map(word => word.to_float())
}

pub fn numbers_at(tab: BrowserTab, selector: Str, attribute: Str) -> List<F64> {
  numbers_in(tab.attribute(css(selector), attribute) else "")
}

pub fn printed_row(tab: BrowserTab, index: Int) -> PrintedRow {
  path = ".dots path:nth-child({index + 1})"
  start = numbers_at(tab, path, "style")
  radii = numbers_at(tab, path, "d").chunks(16).map(dot => dot[2])
  PrintedRow { index, x: start[0], y: start[1], radii }
}

// From the top of the chart to the bottom.
pub fn printed_rows(tab: BrowserTab) -> List<PrintedRow> {
  List.filled_by(200, index => printed_row(tab, index)).sorted_by(row => row.y)
}

// Where a dot is printed, in pixels from the chart's corner.
pub fn dot_position(tab: BrowserTab, index: Int, place: Int) -> (F64, F64) {
  row = printed_row(tab, index)
  scale = tab.bounding_box(css("#chart")).width / 780.0
  ((row.x + 9.0 + 18.0 * F64(place)) * scale, row.y * scale)
}

pub fn dot_in_window(tab: BrowserTab, index: Int, place: Int) -> (F64, F64) {
  (chart, (x, y)) = (tab.bounding_box(css("#chart")), dot_position(tab, index, place))
  (chart.x + x, chart.y + y)
}

// The blocks in which each bib starts a solid stripe, once the rows are sorted by who was shouting.
pub fn printed_stripes(tab: BrowserTab) -> Map<Text, List<Int>> {
  bibs = tab.texts(css(".bib"))
  var stripes = Map<Text, List<Int>>()
  for block, rows in printed_rows(tab).chunks(40) {
    for place in stripe_starts(rows.map(row => row.radii)) {
      stripes.get_or_insert(bibs[block * 40 + place], []).push(block)
    }
  }

  stripes
}

// Where the replay has drawn this carrier, and then which way they're turned.
pub fn drawn_spot(tab: BrowserTab, place: Int) -> List<F64> {
  numbers_at(tab, ".carriers > :nth-child({place + 1})", "transform")
}

// The open replay has reached the end of this attempt, and has the dots that its row was printed
// with.
pub fn check_last_frame(tab: BrowserTab, attempt: Attempt, printed: PrintedRow) {
  report = damage_report(attempt)
  expect tab.texts(css("dialog dt"))
    == ["“Stop!” took", "Flattened", "Worst off", "Fruit upset", "The van"]
  expect tab.texts(css("dialog dd"))
    == [report.stop_took, report.flattened, report.worst_off, report.fruit_upset, report.van.word]
  expect numbers_at(tab, "#front-van", "transform")[0] == F64(attempt.gap / 10_000)
  for place, spot in pose(attempt, 100_000) {
    expect drawn_spot(tab, place)[..2] == [F64(spot.x), F64(spot.y)]
    radius = numbers_at(tab, ".carriers > :nth-child({place + 1}) .dot", "r")[0]
    expect (radius / 4.2).is_near(printed.radii[place], 0.01)
  }
}

pub fn is_inside(inner: BoundingBox, outer: BoundingBox) -> Bool {
  outer.x <= inner.x
    and inner.x + inner.width <= outer.x + outer.width
    and outer.y <= inner.y
    and inner.y + inner.height <= outer.y + outer.height
}

pub fn middle_of_overlap(a: BoundingBox, b: BoundingBox) -> (F64, F64) {
  expect a.overlaps(b)
  x = (max(a.x, b.x) + min(a.x + a.width, b.x + b.width)) / 2.0
  y = (max(a.y, b.y) + min(a.y + a.height, b.y + b.height)) / 2.0
  (x, y)
}
