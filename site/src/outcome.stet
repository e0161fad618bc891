// What the page says after a throw, and at the end of a round.
import ./choosing
import ./game
import ./prose { Prose }
import ./results
import ./rules/go { Stars }
import ./rules/rounds { rounds }
import ./trial
import ./wording

pub view Outcome() {
  <div class="outcome">
    <div class="verdict" role="status"><Verdict/></div>
    if game.go.is_complete() { <Result/> } else { <Tally/> }
    if game.activity == :trying {
      <trial.Actions/>
      <trial.Checklist/>
    }
  </div>
}

view Verdict() {
  if game.is_in_air {
    <strong>"In the air…"</strong>
  } else if game.go.landed.last() is some(attempt) {
    (headline, detail) = wording.verdict(attempt.flight)
    <strong class={if attempt.flight.is_caught() { "good" } else { "bad" }}>
      {headline}
    </strong>
    <p><Prose text={detail}/></p>
  } else {
    <p>"Drag in the inside view to aim, or use the sliders. Then throw."</p>
  }
}

view Tally() {
  <div class="standing">
    <p class="tally">
      "{game.go.landed.size.with_noun("throw", "throws")} so far."
      if game.activity != :trying { " Three stars for {game.go.par()} or fewer." }
    </p>
    <button class="small" disabled={not choosing.can_start_over} on.click={choosing.start_over()}>
      "Start over"
    </button>
  </div>
  if game.go.hint(game.lunch) is some(aim) {
    <details class="hint" key={(game.activity, game.lunch)}>
      <summary>"Ask for a hint"</summary>
      <p><Prose text={wording.hint(aim)}/></p>
    </details>
  }
}

view Result() {
  <div class="result">
    if game.activity != :trying { <StarRow stars={game.go.stars()}/> }
    <p>"Round done in {game.go.landed.size.with_noun("throw", "throws")}."</p>
    <button class="small" on.click={choosing.play_again()}>"Play it again"</button>
    if game.activity is :playing_twelve(_)
        and results.progress.first_without_stars(rounds) is none {
      <p class="finale">
        "The whole ring has had lunch! You have {results.total_stars} of {3 * rounds.size} stars."
      </p>
    }
  </div>
}

pub view StarRow(stars: Stars) {
  <span class="stars" role="img" aria-label="{stars} of 3 stars">
    for star in 1..=3 { <span class.earned={star <= stars}>"★"</span> }
  </span>
}
