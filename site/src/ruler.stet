// Measures the chart as it's drawn, to turn its own units into the window's pixels and back.
import page
import ./edition
import ./geometry { Point }
import ./halftone
import ./sorting

// Where the chart is in the window, in pixels.
pub type Frame { corner: Point, width: F64 }

pub fn measure() -> Frame? {
  box = try page.rect("#chart")
  Frame { corner: Point { x: box.x, y: box.y }, width: box.width }
}

// How many pixels one of the chart's units takes.
pub fn Frame.scale(self) -> F64 { @width / halftone.width }

pub fn Frame.to_window(self, on_chart: Point) -> Point { @corner + on_chart * @scale() }

pub fn Frame.to_chart(self, in_window: Point) -> Point {
  (in_window - @corner) * (halftone.width / @width)
}

// An event that's heard on the chart comes with the chart's width, and is measured from its corner.
pub fn on_chart(event: PointerEvent) -> Point {
  Frame { corner: Point {}, width: event.width }.to_chart(Point { x: event.x, y: event.y })
}

// The scale that was last measured, since a view can't measure for itself.
pub var scale = 1.0

task follow_scale {
  // Sorting changes the page's height, and so does the committee. That can bring in a scroll bar.
  restart on sorting.order, edition.exposed

  await next_draw()
  loop {
    if measure() is some(frame) { @scale = frame.scale() }
    await Window.wait_for(["resize"])
  }
}
