// Catch on the Ring: throw lunches to your neighbors inside a spinning space station.
import ./counter
import ./game
import ./outcome
import ./replay
import ./rules/rounds { rounds }
import ./stage

view Page() {
  <div class="page dark">
    <header class="masthead">
      <h1>"Catch on the Ring"</h1>
      <RoundPicker/>
      <p class="total">"★ {game.total_stars} / {3 * rounds.size}"</p>
    </header>
    <main>
      <counter.Counter/>
      <stage.Picture viewpoint={:inside}/>
      <stage.Picture viewpoint={:outside}/>
      <replay.ReplayBar/>
    </main>
  </div>
}

view RoundPicker() {
  <nav class="rounds" aria-label="Rounds">
    for index, round in rounds key index {
      <button
        class="plain"
        aria-label="Round {index + 1}: {round.title}"
        aria-current={if index == game.round_index { "step" } else { "false" }}
        on.click={game.start_round(index)}
      >
        <span class="number">"{index + 1}"</span>
        <outcome.StarRow stars={game.progress.stars(round.title)}/>
      </button>
    }
  </nav>
}
