// The row under the twelve, which leads to the draft and to the shared rounds.
import icons { Icon }
import ./game
import ./outcome
import ./results
import ./rules/design { Design }
import ./shelving

pub view Homemade() {
  <nav class="homemade" aria-label="Homemade rounds">
    <button
      class="plain"
      aria-current={if game.go.round.origin == :draft { "step" } else { "false" }}
      on.click={game.make_round()}
    >
      <Icon name={icons.pencil_ruler}/>
      "Make a round"
    </button>
    if not shelving.designs.is_empty() {
      <ul class="shelf" aria-label="Shared rounds" tabindex="-1">
        for index, design in shelving.designs key design {
          <SharedRound number={index + 1} design={design}/>
        }
      </ul>
    }
  </nav>
}

view SharedRound(number: Int, design: Design) {
  live is_current = game.go.round.origin == :shared(design)

  // A long list scrolls sideways.
  task come_into_view {
    run while @is_current

    Window.scroll_into_view("shared-{number}")
  }

  <li id="shared-{number}">
    <button
      class="plain"
      aria-label="Shared round {number}: {design.title}"
      aria-current={if @is_current { "step" } else { "false" }}
      on.click={game.choose_shared(design)}
    >
      <bdi>{design.title}</bdi>
      <outcome.StarRow stars={results.shared_stars(design)}/>
    </button>
    <button
      class="small ghost"
      aria-label="Remove shared round {number}: {design.title}"
      on.click={game.remove_shared(design)}
    >
      "Remove"
    </button>
  </li>
}
