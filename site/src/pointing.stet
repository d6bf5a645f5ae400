// What a mouse, a finger and the keys do to the chart, and to the quote that floats over it.
import widgets/floating
import ./geometry { Point }
import ./halftone { Dot }
import ./interview { Interview }
import ./projector
import ./ruler { on_chart }
import ./shown
import ./sorting
import ./spotlight

// Whichever was used last is in charge of the lit dot, and that decides when its quote goes.
// - The mouse's follows it, and goes when it leaves the chart.
// - A finger can't hover, so its quote stays until something else is touched.
// - The keys' stays until Escape, or until the chart loses the focus.
type Tool = mouse | finger | keys

var tool = Tool.mouse

// Where in the window the mouse last pointed.
var mouse_at = Point {}

// A click's own position is rounded to a whole pixel, which can be in the next row.
var released_at: Point? = none

// Hears the three tools on behalf of the chart's plates, which are its children.
pub view Pointing(children: view()) {
  <div
    id="chart"
    role="application"
    tabindex="0"
    aria-label="The chart. The arrow keys move from dot to dot, and Enter replays a row."
    on.blur={if @tool == :keys { spotlight.put_out() }}
    on.keydown={press_key(event)}
  >
    <div
      role="presentation"
      on.pointerdown={@tool = if event.touch { :finger } else { :mouse }}
      on.pointermove={move_mouse(event)}
      on.pointerup={@released_at = on_chart(event)}
      on.pointerleave={if is_mouse_in_charge(event) { spotlight.put_out() }}
      on.click={click(event)}
    >
      children()
      <div aria-live="polite">
        if spotlight.lit is some(dot) { <Quote key={dot} dot={dot}/> }
      </div>
    </div>
  </div>
}

// All that a press on a quote does is decided here. The quote is inside the chart, so a press goes
// on to the chart or nowhere, and never to a control that the quote hides.
// - The mouse's own quote lets the mouse through, to replay the row.
// - Any other press stops at the quote, and puts it away.
// - A finger's quote has a button, since a tap on a dot doesn't replay its row.
view Quote(dot: Dot) {
  // If the chart heard the press, it would change tools and take the click for itself.
  fn press_quote(event: PointerEvent) {
    if not is_mouse_in_charge(event) { event.stop_propagation() }
  }

  fn click_quote(event: PointerEvent) {
    if is_mouse_in_charge(event) { return }
    event.stop_propagation()
    spotlight.put_out()
  }

  <div
    role="presentation"
    on.pointerdown={press_quote(event)}
    on.click={click_quote(event)}
    // The focus has to stay on the chart, or the keys' quote would go before the press was over.
    on.mousedown={event.prevent_default()}
  >
    <floating.Panel
      id="interview"
      anchor={:element("#ring")}
      placement={floating.Placement { align: :center, gap: 16 }}
      // A panel usually keeps its clicks, and then neither this view nor the chart would get them.
      stops_clicks={false}
    >
      <Interview dot={dot}>
        if @tool == :finger {
          <button
            class="primary"
            // A mouse that took over here would take the button away before it could be clicked.
            on.pointermove={event.stop_propagation()}
            on.click={projector.open(dot.index)}
          >
            "Replay this row"
          </button>
        }
      </Interview>
    </floating.Panel>
  </div>
}

task put_quote_away {
  run while spotlight.lit is not none

  await Window.wait_for_press_outside("#chart")
  spotlight.put_out()
}

fn point(at: Point) { spotlight.move_to(sorting.layout.dot_at(at, shown.rows)) }

// The event is the mouse's, and so is the lit dot.
fn is_mouse_in_charge(event: PointerEvent) -> Bool { @tool == :mouse and not event.touch }

fn move_mouse(event: PointerEvent) {
  if event.touch or not mouse_takes_charge(event) { return }
  @tool = :mouse
  @mouse_at = Point { x: event.client_x, y: event.client_y }
  point(on_chart(event))
}

fn mouse_takes_charge(event: PointerEvent) -> Bool {
  // A quote can stick out beyond the chart.
  is_over_chart = 0.0 <= event.x <= event.width and 0.0 <= event.y <= event.height

  // The keys can scroll the chart under a resting mouse, which then reports a move of nothing.
  has_moved = event.dx != 0.0 or event.dy != 0.0
  match @tool {
    :mouse => true
    :finger => is_over_chart
    :keys => is_over_chart and has_moved
  }
}

// The mouse can't be relied on to report a move when the wheel scrolls the chart under it.
task follow_scroll {
  run while @tool == :mouse and spotlight.lit is not none

  loop {
    await Window.wait_for(["scroll"])
    if ruler.measure() is some(frame) { point(frame.to_chart(@mouse_at)) }
  }
}

// The press has already put the mouse or the finger in charge.
fn click(event: PointerEvent) {
  at = @released_at.take() else on_chart(event)
  if @tool == :mouse {
    // It replays the row that's lit, even if the keys or a finger chose that.
    if spotlight.lit is none { point(at) }
    replay_lit_row()
  } else {
    point(at)
  }
}

fn replay_lit_row() {
  if spotlight.lit is some(dot) { projector.open(dot.index) }
}

fn step(down: Int, right: Int) { spotlight.step(sorting.layout, down, right) }

fn press_key(event: KeyEvent) {
  if event.alt or event.ctrl or event.meta { return }
  match event.key {
    "ArrowUp" => step(-1, 0)
    "ArrowDown" => step(1, 0)
    "ArrowLeft" => step(0, -1)
    "ArrowRight" => step(0, 1)
    "PageUp" => step(-20, 0)
    "PageDown" => step(20, 0)
    "Enter" | " " => replay_lit_row()
    "Escape" => spotlight.put_out()
    else => return
  }

  event.prevent_default()
  @tool = :keys
}

task keep_dot_in_view {
  run while @tool == :keys and spotlight.lit is not none
  restart on spotlight.lit

  await next_draw()
  Window.scroll_into_view("ring")
}
