// The colour supplement, which opens over the page and plays one attempt.
import icons { Icon }
import widgets/dialog
import ./attempt { Attempt, Time }
import ./camera { close_up_width, shot_at, wide_shot }
import ./film { commentary, damage_report, first_frame, last_frame, notch }
import ./orders { particulars }
import ./street { Street }

// A hidden tab gets no frames, so a long wait for one counts as this many milliseconds.
const longest_frame = 250

pub view Replay(attempt: Attempt, on.close) {
  var time: Time = first_frame(attempt)
  var is_playing = true
  var is_calm = Window.matches_media("(prefers-reduced-motion: reduce)")
  var close_up = close_up_width(Window.size().0)
  live shot = if @is_calm { wide_shot } else { shot_at(attempt, @time, @close_up) }
  live is_over = @time >= last_frame(attempt)

  task roll {
    run while @is_playing

    var last = await Window.next_frame()
    while not @is_over {
      now = await Window.next_frame()
      elapsed = (now.round() - last.round()).to_int_clamped(0, longest_frame)
      @time = min(@time + elapsed, last_frame(attempt))
      last = now
    }

    @is_playing = false
  }

  fn play_or_pause() {
    if @is_over { @time = first_frame(attempt) }
    @is_playing = not @is_playing
  }

  <dialog.Dialog
    class="replay"
    aria-label="Replay of attempt {attempt.number}"
    on.close={on.close()}
  >
    <header>
      <h2>"Attempt {attempt.number}"</h2>
      <p>{particulars(attempt)}</p>
      <button on.click={on.close()}><Icon name={icons.x}/>"Stick it back"</button>
    </header>
    <div class="frame"><Street attempt={attempt} time={@time} shot={@shot}/></div>
    <div class="controls">
      <button class="primary" autofocus on.click={play_or_pause()}>
        if @is_playing {
          <Icon name={icons.pause}/>
          "Pause"
        } else {
          <Icon name={icons.play}/>
          if @is_over { "Again" } else { "Play" }
        }
      </button>
      <input
        type="range"
        aria-label="Moment"
        min={first_frame(attempt)}
        max={last_frame(attempt)}
        step={notch}
        value={edit @time}
        on.input={@is_playing = false}
      />
      <p role="status">{commentary(attempt, @time)}</p>
    </div>
    <Damage attempt={attempt}/>
  </dialog.Dialog>
}

view Damage(attempt: Attempt) {
  <dl>
    for i, line in damage_report(attempt) key i {
      <div><dt>{line.0}</dt><dd>{line.1}</dd></div>
    }
  </dl>
}
