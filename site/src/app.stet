// Catch on the Ring: throw lunches to your neighbors inside a spinning space station.
import ./counter
import ./game
import ./replay
import ./rules/rounds { rounds }
import ./stage

view Page() {
  <div class="page dark">
    <header class="masthead">
      <h1>"Catch on the Ring"</h1>
      <RoundPicker/>
    </header>
    <main>
      <counter.Counter/>
      <stage.Picture viewpoint={:inside}/>
      <stage.Picture viewpoint={:outside}/>
      <replay.ReplayBar/>
    </main>
  </div>
}

view RoundPicker() {
  <nav class="rounds" aria-label="Rounds">
    for index, round in rounds key index {
      <button
        class="plain"
        aria-label="Round {index + 1}: {round.title}"
        aria-current={if index == game.round_index { "step" } else { "false" }}
        on.click={game.start_round(index)}
      >
        "{index + 1}"
      </button>
    }
  </nav>
}
