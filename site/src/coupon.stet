// The coupon on which the reader names the dawdler, and what the paper prints in reply.
import widgets/combobox
import ./alibi { alibi }
import ./crew { Bib, first_name_of, name_of, search }
import ./double_click { Button }
import ./edition
import ./inquiry { streaks_of }
import ./portrait { Portrait }
import ./projector
import ./sorting

const confessions = [
  "I was brought up not to interrupt.",
  "I always count to ten before I raise my voice. I had got it down to three.",
  "Pass it on? I thought it was in confidence.",
  "Sorry, what? Oh! STOP!",
]

pub view Coupon() {
  <section
    class="coupon"
    tabindex="-1"
    aria-live="polite"
    on.mousedown={double_click.keep_unselected(event)}
  >
    if edition.exposed is some(bib) {
      <Confession bib={bib}/>
    } else {
      <Entry/>
      if edition.accused.last() is some(bib) { <Correction bib={bib}/> }
    }
  </section>
}

view Entry() {
  var query = ""
  var is_unclear = false
  live matches = search(@query)

  fn write(text: Str) {
    @query = text
    @is_unclear = false
    double_click.start_afresh()
  }

  fn send() {
    [bib] = @matches else {
      @is_unclear = true
      return
    }

    edition.accuse(bib)
    @query = ""
  }

  <h2>"Name the dawdler"</h2>
  <p>
    "One carrier passed “Stop!” on late "
    <em>"every single time"</em>
    ". Sorted the right way, our picture shows who. First prize: a bruised melon."
  </p>
  <form on.submit={send()}>
    <label for="suspect">"Bib number or name"</label>
    // The combobox adds elements beside its field, which mustn't push the button along.
    <div>
      <combobox.Combobox
        id="suspect"
        text={@query}
        options={@matches}
        on.input={write(value)}
        on.pick={write(name_of(value))}
      >
        view row(bib) { "{bib}. {name_of(bib)}" }
      </combobox.Combobox>
    </div>
    <Button class="primary">"Accuse"</Button>
  </form>
  if @is_unclear {
    <p class="objection">"Our lawyers need one name, or a number from 1 to 40."</p>
  }
}

view Correction(bib: Bib) {
  <h3>"Correction"</h3>
  <p class="verdict">
    "{name_of(bib)}, now marked in red, starts a streak in {streaks_of(edition.real_rows, bib)} of the {edition.real_rows.size} rows. "
    "The Bugle apologises, and has sent round some fruit."
  </p>
  <Button on.press={projector.open(alibi(edition.real_attempts, bib))}>
    "Watch {first_name_of(bib)}’s alibi"
  </Button>
  if sorting.order != :shouter { <p><em>"A source suggests asking who was shouting."</em></p> }
}

view Confession(bib: Bib) {
  apologies = edition.accused.size - 1

  fn read_next_year() {
    edition.print_next_year()
    sorting.sort_by(:time)
  }

  <h2>"Stop press"</h2>
  <div class="mugshot">
    <Portrait bib={bib} squash={0}/>
    <p><em>"“{confessions[edition.year % confessions.size]}”"</em></p>
  </div>
  <p class="verdict">
    "{name_of(bib)}, bib {bib}, starts a streak in all {edition.real_rows.size} rows. You win the melon"
    if apologies == 0 {
      "."
    } else {
      ", less the cost of {apologies.with_noun("apology", "apologies")}."
    }
  </p>
  <Button class="primary" on.press={read_next_year()}>"Read next year’s paper"</Button>
}
