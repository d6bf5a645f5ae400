// The chart, with the tabs that sort it, its switch and its caption.
import widgets/tabs
import ./chart { Chart }
import ./edition
import ./hindsight { Hindsight }
import ./orders { Order }
import ./shown
import ./sorting

table caption(order: Order) -> (Str, Text) {
  :time    => ("Our picture.", "The first attempt is at the top. The grey serpent is the silver band, which marched up and down all day drowning people out.")
  :gap     => ("The thin end.", "The shortest gap is at the top. The dragon is 34 m long, and the black wedge is its tail finding that out.")
  :speed   => ("Downhill all the way.", "The slowest attempt is at the top. The slope is the band again: the nearer it got to the head, the faster they backed away.")
  :shouter => ("Well, well.", "Each shouter lined the crew up differently, so bib numbers head each block. Which number starts a solid stripe in all five?")
}

pub view Picture() {
  <tabs.Tabs
    id="orders"
    class="orders"
    aria-label="Sort the rows"
    items={Order.all}
    selected={sorting.order}
    on.select={sorting.sort_by(value)}
  >
    view label(order) { {order.label} }
  </tabs.Tabs>
  <tabs.Panel id="orders" class="panel">
    (title, words) = if shown.is_rerun {
      ("Artist’s impression.", "{edition.carried_motions.map(motion => motion.label).join(". ")}.")
    } else {
      caption(sorting.order)
    }
    if edition.sitting is not none {
      <div class="easel">
        if edition.carried_motions.is_empty() {
          <p>"Carry a motion, and our artist will redraw the day."</p>
        } else {
          <Hindsight on.flip={shown.flip()}/>
        }
      </div>
    }
    <figure>
      <figcaption><b>{title}</b>" {words}"</figcaption>
      <Chart/>
    </figure>
  </tabs.Panel>
}
