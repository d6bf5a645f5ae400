import ./attempt { Attempt }
import ./camera { close_up_width, shot_at }
import ./film { first_frame }
import ./scenery { shouter_spot }

test "in any attempt and frame, the shouter's words are inside it, and big enough" (
  attempt: Attempt,
  width: u16,
  height: u16,
) {
  // These are the shapes that street.css allows.
  frame_width = 300.0 + F64(width % 1000)
  frame_height = max(176.0 + F64(height % 310), frame_width * 0.235)
  for time in first_frame(attempt)..attempt.shouted_at() + 2500 by 250 {
    shot = shot_at(attempt, time, close_up_width(frame_width, frame_height))
    for words in ["Back a bit…", attempt.shouter.cry] {
      placing = keep_readable(shouter_spot, words, shot, frame_width)
      middle = placing.speaker.x + placing.shift * placing.zoom
      reach = half_width(words) * placing.zoom
      expect shot.left < middle - reach and middle + reach < shot.left + shot.width
      top = placing.speaker.y - 220.0 * placing.zoom
      expect (shot.left_edge().y - top) * frame_width / shot.width < frame_height / 2.0
      expect type_size * placing.zoom * frame_width / shot.width > 11.99
    }
  }
}
