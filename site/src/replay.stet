// The colour supplement, which opens over the page and plays one attempt.
import icons { Icon }
import page
import widgets/dialog
import ./attempt { Attempt, Time }
import ./camera { close_up_width, shot_at, wide_shot }
import ./damage { damage_report }
import ./double_click { Shield }
import ./edition
import ./film { commentary, first_frame, last_frame, notch }
import ./geometry { ease }
import ./hindsight { Hindsight }
import ./orders { particulars }
import ./peel { Flight }
import ./shown
import ./street { Street }
import ./strip { Strip, plan_flight }

// The row lands, and has grown into a dragon, this many milliseconds after it's clicked.
const lands_at = 1500
const grown_at = 2300

// Waits for a frame, and returns the milliseconds since the `last` one. A hidden tab gets no
// frames, so a long wait counts as a short one.
fn next_frame(edit last: F64) -> Int {
  now = await Window.next_frame()
  (now.round() - replace(edit last, now).round()).to_int_clamped(0, 250)
}

pub view Replay(index: Int, on.close) {
  var is_calm = Window.matches_media("(prefers-reduced-motion: reduce)")
  var frame_width = wide_shot.width
  var close_up = wide_shot.width
  var flight: Flight? = none
  var age = if @is_calm { grown_at } else { 0 }
  var time: Time = first_frame(shown.attempts[index])
  var is_playing = true
  live attempt = shown.attempts[index]
  live growth = ease(F64(@age), F64(lands_at), F64(grown_at))
  live shot = if @is_calm { wide_shot } else { shot_at(@attempt, @time, @close_up) }

  task fit_camera {
    await page.watch_rect("#street", found => {
      frame = found else return
      @frame_width = frame.width
      @close_up = close_up_width(frame.width, frame.height)
    })
  }

  task peel_off {
    var last = await Window.next_frame()

    // In a short window, focusing the controls has scrolled the top of the street out of sight.
    Window.scroll("replay", 0, 0)
    @flight = plan_flight(index)
    while @age < grown_at {
      elapsed = await next_frame(edit last)
      @age += elapsed
    }
  }

  // The other film starts at once, so a row that's still in flight has nowhere to land.
  fn change_film() {
    shown.flip()
    @age = grown_at
    @time = first_frame(@attempt)
    @is_playing = true
  }

  <dialog.Dialog
    id="replay"
    class="replay"
    style.--shown="{ease(F64(@age), 600.0, 1300.0) * 100.0}%"
    aria-label="Replay of attempt {shown.number_of(@attempt)}"
    on.close={on.close()}
  >
    <header>
      <h2>"Attempt {shown.number_of(@attempt)}"</h2>
      <p>{particulars(@attempt)}</p>
      if not edition.carried_motions.is_empty() {
        <div class="films"><Hindsight on.flip={change_film()}/></div>
      }
      <button on.click={on.close()}><Icon name={icons.x}/>"Stick it back"</button>
    </header>
    <div class="frame">
      <Street
        attempt={@attempt}
        time={@time}
        shot={@shot}
        frame_width={@frame_width}
        growth={@growth}
      />
    </div>
    <Controls
      attempt={@attempt}
      time={edit @time}
      is_playing={edit @is_playing}
      is_ready={@age >= grown_at}
    />
    <Damage attempt={@attempt}/>
    if @age < grown_at and @flight is some(flight) {
      <Strip blots={flight.at(F64(@age) / F64(lands_at))} opacity={1.0 - ease(@growth, 0.0, 0.3)}/>
    }
    <Shield/>
  </dialog.Dialog>
}

view Controls(attempt: Attempt, edit time: Time, edit is_playing: Bool, is_ready: Bool) {
  live is_over = @time >= last_frame(attempt)

  task roll {
    run while @is_playing and is_ready

    var last = await Window.next_frame()
    while not @is_over {
      elapsed = await next_frame(edit last)
      @time = min(@time + elapsed, last_frame(attempt))
    }

    @is_playing = false
  }

  fn play_or_pause() {
    if @is_over { @time = first_frame(attempt) }
    @is_playing = not @is_playing
  }

  <div class="controls">
    <button class="primary" autofocus on.click={play_or_pause()}>
      if @is_playing {
        <Icon name={icons.pause}/>
        "Pause"
      } else {
        <Icon name={icons.play}/>
        if @is_over { "Again" } else { "Play" }
      }
    </button>
    <input
      type="range"
      aria-label="Moment"
      min={first_frame(attempt)}
      max={last_frame(attempt)}
      step={notch}
      value={edit @time}
      on.input={@is_playing = false}
    />
    <p role="status">{commentary(attempt, @time, is_secret: edition.exposed is none)}</p>
  </div>
}

view Damage(attempt: Attempt) {
  report = damage_report(attempt)

  <dl>
    <div><dt>"“Stop!” took"</dt><dd>{report.stop_took}</dd></div>
    <div><dt>"Flattened"</dt><dd>{report.flattened}</dd></div>
    <div><dt>"Worst off"</dt><dd>{report.worst_off}</dd></div>
    <div><dt>"Fruit upset"</dt><dd>{report.fruit_upset}</dd></div>
    <div><dt>"The van"</dt><dd>{report.van.word}</dd></div>
  </dl>
}
