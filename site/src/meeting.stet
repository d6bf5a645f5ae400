// The committee's column: the motions to tick, and the minutes.
import icons { Icon }
import ./committee { Committee }
import ./damage { dents, flattenings }
import ./edition
import ./motions { Motion, fund }
import ./shown

pub view Meeting(committee: Committee) {
  <section class="meeting">
    <header>
      <h2>"Carnival committee"</h2>
      <p>"You’re in the chair, with £{fund} to spend."</p>
    </header>
    <div class="motions" role="group" aria-label="Motions">
      for motion in Motion.all { <Ballot committee={committee} motion={motion}/> }
    </div>
    <Minutes committee={committee}/>
  </section>
}

view Ballot(committee: Committee, motion: Motion) {
  shortfall = committee.shortfall(motion)

  fn vote() {
    edition.toggle_motion(motion)
    shown.choose_rerun()
  }

  <label class="motion">
    <input
      type="checkbox"
      aria-label={motion.label}
      aria-describedby="effect-{motion.name} cost-{motion.name}"
      checked={committee.carried.has(motion)}
      disabled={shortfall > 0}
      on.change={vote()}
    />
    <b>{motion.label}</b>
    <span class="effect" id="effect-{motion.name}">{motion.effect}</span>
    <span class="cost" id="cost-{motion.name}">
      <span class="price">"£{committee.price(motion)}"</span>
      if shortfall > 0 { " " <em class="shortfall">"£{shortfall} short"</em> }
    </span>
  </label>
}

view Minutes(committee: Committee) {
  live reruns = committee.attempts()

  <div class="minutes" role="status">
    <h3>"Minutes"</h3>
    <p><b>"£{committee.money_left()} left"</b></p>
    <Comparison
      noun="flattening"
      rerun={flattenings(@reruns)}
      real={flattenings(edition.real_attempts)}
    />
    <Comparison noun="dent" rerun={dents(@reruns)} real={dents(edition.real_attempts)}/>
    if committee.has_rosette() {
      <p class="rosette"><Icon name={icons.award}/>"A rosette! Nobody could do better."</p>
    } else {
      <p class="treasurer">"The treasurer thinks we could do better"</p>
    }
  </div>
}

view Comparison(noun: Str, rerun: Int, real: Int) {
  <p>
    <b>{rerun.with_noun(noun, "{noun}s")}</b>
    " against {real.with_commas()} on the day"
  </p>
}
