// The lunch counter: the round's story, its orders and the controls for a throw.
import ./game
import ./launcher
import ./lunch_card { LunchCard }
import ./outcome
import ./rules/rounds { rounds }

pub view Counter() {
  <div class="counter">
    <hgroup class="briefing">
      <p class="eyebrow">
        match game.activity {
          :playing_twelve(index) => "Round {index + 1} of {rounds.size}"
          :playing_shared(_) => "Shared round"
          :making | :trying => "Trying your draft"
        }
      </p>
      <h2>{game.go.round.title}</h2>
      <p>{game.go.round.story}</p>
    </hgroup>
    <div class="orders" role="group" aria-label="Lunches">
      for lunch, order in game.go.round.orders key lunch {
        is_delivered = game.go.is_delivered(lunch)
        <LunchCard
          order={order}
          is_chosen={lunch == game.lunch and not is_delivered}
          is_delivered={is_delivered}
          on.choose={game.choose_lunch(lunch)}
        />
      }
    </div>
    <launcher.Launcher/>
    <outcome.Outcome/>
  </div>
}
