// The rest of the front page: the story, the key to the picture and the small ads.
import ./attempt { centimetre }
import ./crew { name_of }
import ./damage
import ./edition
import ./halftone { dot_radius }
import ./ruler

pub view Story() {
  live flattenings = damage.flattenings(edition.real_attempts)
  live dents = damage.dents(edition.real_attempts)

  <article class="story">
    <h2>"“Loads of room,” carriers were told"</h2>
    <p class="byline">"By our Parking Correspondent"</p>
    <p class="lead">
      "The High Street was closed for all of Saturday while forty volunteers backed the town’s papier-mâché dragon between two vans."
    </p>
    <p>"The dragon went in every time, though never at its original length."</p>
    <p>
      "Nobody inside can see out. The shout of “Stop!” is given to the tail and passed along by word of mouth, and whoever hasn’t heard it keeps walking."
    </p>
    <p>
      "First-aiders counted "
      <b>"{@flattenings.with_commas()} flattenings"</b>
      ". The egg van was dented "
      <b>"{@dents} times"</b>
      ", and is now an omelette van."
    </p>
    if edition.last_years_dawdler is some(bib) {
      <p>"Last year’s dawdler, {name_of(bib)}, has promised the Vicar to do better."</p>
    }
    <h3>"Pulp"</h3>
    <p>
      "The greengrocer, asked why he kept restocking, said that each time he had thought they must surely have the hang of it."
    </p>
    <p>"Our photographer was under the melons, so the picture is by the accounts department."</p>
  </article>
}

pub view Key() {
  <section class="key">
    <h2>"That smudge is a chart"</h2>
    <p>
      "Each row is one attempt, and each dot is one carrier. The fatter the dot, the further the next one tried to walk through them."
    </p>
    <svg height="38" role="img" aria-label="Dots grow from a squash of 5 cm to one of 300 cm">
      for i, centimetres in [5, 25, 75, 300] key i {
        <circle cx="{i * 25 + 11}%" cy="10" r={dot_radius(centimetres * centimetre) * ruler.scale}/>
        <text x="{i * 25 + 11}%" y="34">"{centimetres} cm"</text>
      }
    </svg>
    <p><b>"Point at a dot"</b> " for a quote."</p>
    <p><b>"Click a row"</b> " to peel it off and watch it happen."</p>
    <p><b>"Sort the rows"</b> " for a new picture."</p>
  </section>
}

const small_ads = [
  ("For sale.", "Jam, large quantity, mixed. Some gravel. Apply at the fruit stall."),
  ("Lost.", "Left shoe, about attempt 60. Also, about attempt 140, the will to go on."),
  ("Wanted.", "Wing mirrors, to suit dragon. Must reach 34 metres."),
  ("Thank you", "to the gentleman in front. After Saturday I feel we ought to marry."),
]

pub view SmallAds() {
  <footer>
    for i, ad in small_ads key i { <p><b>{ad.0}</b> " {ad.1}"</p> }
  </footer>
}
