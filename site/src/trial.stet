// How near the draft is to being shared, while it's made and while it's tried.
import ./choosing
import ./game
import ./lunch_card { Tick }
import ./results
import ./sharing
import ./wording
import ./workshop

pub view Actions() {
  live ticked = results.ticks.count(is_ticked => is_ticked)

  <div class="actions">
    if game.activity == :making {
      <button
        class="primary"
        disabled={not workshop.faults.is_empty()}
        on.click={choosing.try_draft()}
      >
        "Try it"
      </button>
    } else if not game.go.is_complete() {
      <button on.click={choosing.make_round()}>"Back to the draft"</button>
    }
    <sharing.ShareButton/>
  </div>
  <p class="progress">{wording.ticks(@ticked, results.ticks.size)}</p>
}

pub view Checklist() {
  <ul class="checklist" aria-label="Ticks">
    for lunch, order in game.go.round.orders key lunch {
      <li>
        <span class="box">
          if results.is_ticked(lunch) { <Tick/> }
        </span>
        {wording.order_title(order)}
      </li>
    }
  </ul>
}
