import ./day { Day }
import ./film { messenger }

test "the film begins and ends wide, and even a phone keeps the shout in view" {
  width = close_up_width(360)
  for attempt in Day(1974).attempts {
    expect shot_at(attempt, first_frame(attempt), width) == wide_shot
    expect shot_at(attempt, last_frame(attempt), width) == wide_shot
    for time in attempt.shouted_at()..attempt.duration() by 300 {
      shot = shot_at(attempt, time, width)
      place = messenger(attempt, time) else panic("somebody has the message")
      expect shot.left < F64(attempt.at(time)[place].position / centimetre) < shot.left + shot.width
    }
  }
}
