// The first half of a double click can change what's under the pointer. These guards keep the
// second half from working whatever has taken its place.

// A second click is part of the first if it comes this soon, and within this many pixels.
const double_click_time = 600ms
const double_click_reach = 24.0

// The latest single click on any Button.
var last_click: PointerEvent? = none

// A button that ignores the second half of a double click, even if the first was on another.
pub view Button(on.press, children: view(), ...button) {
  <button ... on.click={if is_repeat(event) { event.prevent_default() } else { on.press() }}>
    children()
  </button>
}

// The browser may count two taps as two single clicks, so this goes by time and place as well.
fn is_repeat(event: PointerEvent) -> Bool {
  if event.click_count != 1 { return event.click_count > 1 }
  is_second_tap = follows_last_click(event)
  @last_click = event
  is_second_tap
}

fn follows_last_click(event: PointerEvent) -> Bool {
  last = @last_click else return false
  distance = (event.client_x - last.client_x).hypot(event.client_y - last.client_y)
  event.time_stamp - last.time_stamp < F64(double_click_time.ms()) and distance < double_click_reach
}

// Once the reader has done something else, their next click is a new one, however soon it comes.
pub fn start_afresh() { @last_click = none }

// Where words have taken a Button's place, a double click would select one.
pub fn keep_unselected(event: PointerEvent) {
  if event.click_count > 1 and follows_last_click(event) { event.prevent_default() }
}

// Covers the window just after it appears, for something that a click has opened.
pub view Shield() {
  var is_up = true

  task lower {
    await sleep(double_click_time)
    @is_up = false
  }

  if @is_up { <div class="shield"></div> }
}
