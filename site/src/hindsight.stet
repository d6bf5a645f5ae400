// The switch between the real day and its rerun, which the chart and the replay both have.
import ./shown

// `on.flip` is only called when the picture really changes.
pub view Hindsight(on.flip) {
  <div class="hindsight" role="group" aria-label="Which picture">
    for (label, is_rerun) in [("As it was", false), ("As it might have been", true)] key is_rerun {
      <button
        aria-pressed={shown.is_rerun == is_rerun}
        on.click={if shown.is_rerun != is_rerun { on.flip() }}
      >
        {label}
      </button>
    }
  </div>
}
