// The halftone itself, which can be explored by mouse, finger or keys.
import ./axes { Axes }
import ./crew { Bib }
import ./edition
import ./geometry { Point }
import ./halftone { Dot, column_x, dot_radius, dots_path, margin, width }
import ./interview { Interview }
import ./reader
import ./ruler { on_chart }

// A finger can't hover, so its quote stays up until something else is touched.
type Tool = mouse | finger | keys

var tool = Tool.mouse

// Where in the window the mouse last pointed.
var mouse_at = Point {}

// A click's own position is rounded to a whole pixel, which can be in the next row.
var released_at: Point? = none

fn tool_of(event: PointerEvent) -> Tool {
  if event.touch { :finger } else { :mouse }
}

fn is_over_chart(event: PointerEvent) -> Bool {
  0.0 <= event.x <= event.width and 0.0 <= event.y <= event.height
}

fn point(at: Point) { reader.point_at(reader.layout.dot_at(at, reader.rows)) }

fn hover(event: PointerEvent) {
  // The keys can scroll the chart under a resting mouse, which then reports a move.
  if @tool == :keys and event.dx == 0.0 and event.dy == 0.0 { return }

  // A mouse only takes over on the chart itself, and not where a quote sticks out beyond it.
  if event.touch or (@tool != :mouse and not is_over_chart(event)) { return }
  @tool = :mouse
  @mouse_at = Point { x: event.client_x, y: event.client_y }
  point(on_chart(event))
}

// A quote that's following the mouse passes its presses on to the chart. Any other stops at the
// quote.
fn stops_at_quote(event: PointerEvent) -> Bool { event.touch or @tool != :mouse }

fn click_quote(event: PointerEvent) {
  if not stops_at_quote(event) { return }
  event.stop_propagation()
  reader.point_at(none)
}

fn click(event: PointerEvent) {
  at = @released_at.take() else on_chart(event)

  // The mouse replays the row that's lit, even if the keys or a finger have since chosen another.
  if @tool != :mouse or reader.pointed is none { point(at) }
  if @tool == :mouse { reader.replay_pointed() }
}

fn press_key(event: KeyEvent) {
  if event.alt or event.ctrl or event.meta { return }
  match event.key {
    "ArrowUp" => reader.step(-1, 0)
    "ArrowDown" => reader.step(1, 0)
    "ArrowLeft" => reader.step(0, -1)
    "ArrowRight" => reader.step(0, 1)
    "PageUp" => reader.step(-20, 0)
    "PageDown" => reader.step(20, 0)
    "Enter" | " " => reader.replay_pointed()
    "Escape" => reader.point_at(none)
    else => return
  }

  event.prevent_default()
  @tool = :keys
}

task keep_dot_in_view {
  run while @tool == :keys and reader.pointed is not none
  restart on reader.pointed

  await next_draw()
  Window.scroll_into_view("ring")
}

// A resting mouse reports no move when the chart is scrolled under it.
task follow_scroll {
  run while @tool == :mouse and reader.pointed is not none

  loop {
    await Window.wait_for(["scroll"])
    if ruler.measure() is some(frame) { point(frame.to_chart(@mouse_at)) }
  }
}

task put_quote_away {
  run while reader.pointed is not none

  await Window.wait_for_press_outside("#chart")
  reader.point_at(none)
}

pub view Chart() {
  <div
    id="chart"
    role="application"
    tabindex="0"
    aria-label="The chart. The arrow keys move from dot to dot, and Enter replays a row."
    on.blur={if @tool == :keys { reader.point_at(none) }}
    on.keydown={press_key(event)}
  >
    <div
      role="presentation"
      on.pointerdown={@tool = tool_of(event)}
      on.pointermove={hover(event)}
      on.pointerup={@released_at = on_chart(event)}
      on.pointerleave={if @tool == :mouse and not event.touch { reader.point_at(none) }}
      on.click={click(event)}
    >
      <Plates/>
      // The quote is inside the chart, so that a mouse on it reaches the dots, and nothing else.
      <div aria-live="polite">
        if reader.pointed is some(dot) { <Quote key={dot} dot={dot}/> }
      </div>
    </div>
  </div>
}

view Plates() {
  <svg class="plate" viewBox="0 0 {width} {reader.layout.height()}" role="presentation">
    <Axes/>
    <g class="dots">
      for index, row in reader.rows key index {
        <DotRow index={index} squashes={row.dots}/>
      }
    </g>
  </svg>

  // The red ink has a plate of its own, so that moving the pointer doesn't repaint 8,000 dots.
  <svg class="plate red-plate" viewBox="0 0 {width} {reader.layout.height()}" aria-hidden="true">
    if edition.accused.last() is some(bib) { <Accused bib={bib}/> }
    if reader.pointed is some(dot) { <Highlight dot={dot}/> }
  </svg>
}

// A press mustn't move the focus here, or the keys' quote would go before the press was over.
view Quote(dot: Dot) {
  <div
    role="presentation"
    on.pointerdown={if stops_at_quote(event) { event.stop_propagation() }}
    on.mousedown={event.prevent_default()}
    on.click={click_quote(event)}
  >
    <Interview dot={dot} has_button={@tool == :finger}/>
  </div>
}

// The accused carrier's dot in every row, which slides along with that row.
view Accused(bib: Bib) {
  <g class="accused">
    for index, row in reader.rows key index {
      place = reader.attempts[index].place_of(bib)
      start = reader.layout.starts[index]
      <circle
        cx={column_x(place)}
        r={dot_radius(row.dots[place]) + 0.6}
        style.translate="{start.x}px {start.y}px"
        style.transition-delay="{index * 2}ms"
      />
    }
  </g>
}

view Highlight(dot: Dot) {
  start = reader.layout.starts[dot.index]
  centre = reader.layout.centre(dot)
  squashes = reader.rows[dot.index].dots

  <rect class="ribbon" x={margin - 5.0} y={start.y - 6.0} width={width - margin + 5.0} height="12"/>
  <path d={dots_path(squashes)} transform="translate({start.x} {start.y})"/>
  <circle id="ring" cx={centre.x} cy={centre.y} r={dot_radius(squashes[dot.place]) + 4.0}/>
}

// Rows keep their order in the document and are moved by a style, so that they can slide.
view DotRow(index: Int, squashes: [Int]) {
  live start = reader.layout.starts[index]

  <path
    d={dots_path(squashes)}
    class.peeled={reader.replaying == index}
    style.translate="{@start.x}px {@start.y}px"
    style.transition-delay="{index * 2}ms"
  />
}
