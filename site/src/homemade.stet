// The row under the twelve, which leads to the draft and to the shared rounds.
import icons { Icon }
import ./choosing
import ./game
import ./outcome
import ./results
import ./rules/design { Design }
import ./shelving

pub view Homemade() {
  <nav class="homemade" aria-label="Homemade rounds">
    <button
      class="plain"
      aria-current={if game.activity is :making | :trying { "step" } else { "false" }}
      on.click={choosing.make_round()}
    >
      <Icon name={icons.pencil_ruler}/>
      "Make a round"
    </button>
    if not shelving.designs.is_empty() {
      <ul class="shelf" aria-label="Shared rounds" tabindex="-1">
        for index, design in shelving.designs key design {
          <SharedRound number={index + 1} design={design}/>
        }
      </ul>
    }
  </nav>
}

view SharedRound(number: Int, design: Design) {
  live is_current = game.activity == :playing_shared(design)

  // A long list scrolls sideways.
  task come_into_view {
    run while @is_current

    Window.scroll_into_view("shared-{number}")
  }

  <li id="shared-{number}">
    <button
      class="plain"
      aria-label="Shared round {number}: {design.title}"
      aria-current={if @is_current { "step" } else { "false" }}
      on.click={choosing.choose_shared(design)}
    >
      <bdi>{design.title}</bdi>
      <outcome.StarRow stars={results.shared_stars(design)}/>
    </button>
    <button
      class="small ghost"
      aria-label="Remove shared round {number}: {design.title}"
      on.click={choosing.remove_shared(design)}
    >
      "Remove"
    </button>
  </li>
}
