// The cutting that appears beside a dot, with its carrier's portrait and quote.
import ./attempt { centimetre, is_flattened }
import ./crew { name_of }
import ./halftone { Dot }
import ./orders { particulars }
import ./portrait { Portrait }
import ./quotes { quote }
import ./shown

fn condition(squash: Int) -> Str {
  if is_flattened(squash) {
    if squash > 150 * centimetre { "Laminated" } else { "Flattened" }
  } else {
    if squash >= 20 * centimetre { "Squeezed" } else { "Nudged" }
  }
}

// The children go at the cutting's foot.
pub view Interview(dot: Dot, children: view()) {
  attempt = shown.attempts[dot.index]
  bib = attempt.line_up[dot.place]
  squash = shown.rows[dot.index].dots[dot.place]

  <div class="cutting">
    <Portrait bib={bib} squash={squash}/>
    <div>
      <h3>"{name_of(bib)}, bib {bib}"</h3>
      <p class="squash">"{condition(squash)} by {squash / centimetre} cm"</p>
      <blockquote>"“{quote(attempt, dot.place)}”"</blockquote>
    </div>
    <p class="particulars">"Attempt {shown.number_of(attempt)}: {particulars(attempt)}"</p>
    children()
  </div>
}
