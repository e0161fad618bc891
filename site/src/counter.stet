// The lunch counter: the round's story, its orders and the controls for a throw.
import icons { Icon }
import ./drawing/people { color_of }
import ./game
import ./launcher
import ./outcome
import ./prose { Prose }
import ./rules/round { Dish, Order }
import ./rules/rounds { rounds }
import ./wording

pub view Counter() {
  <div class="counter">
    <hgroup class="briefing">
      <p class="eyebrow">
        match game.activity {
          :playing_twelve(index) => "Round {index + 1} of {rounds.size}"
          :playing_shared(_) => "Shared round"
          :making | :trying => "Trying your draft"
        }
      </p>
      <h2>{game.go.round.title}</h2>
      <p>{game.go.round.story}</p>
    </hgroup>
    <div class="orders" role="group" aria-label="Lunches">
      for lunch, order in game.go.round.orders key lunch {
        <Ticket lunch={lunch} order={order}/>
      }
    </div>
    <launcher.Launcher/>
    <outcome.Outcome/>
  </div>
}

view Ticket(lunch: Int, order: Order) {
  live is_delivered = game.go.is_delivered(lunch)

  <button
    class="plain ticket"
    aria-pressed={lunch == game.lunch and not @is_delivered}
    disabled={@is_delivered}
    on.click={game.choose_lunch(lunch)}
  >
    <span class="dish" style.background-color={color_of(order.recipient.person)}>
      if @is_delivered { <Icon name={icons.check}/> } else { <DishIcon dish={order.dish}/> }
    </span>
    <strong>{wording.order_title(order)}</strong>

    // The terms keep their room once they're hidden, so that a delivery moves nothing below.
    <small class.spent={@is_delivered}><Prose text={wording.order_terms(order)}/></small>
    if @is_delivered { <small>"Delivered"</small> }
  </button>
}

pub view DishIcon(dish: Dish) {
  match dish {
    :soup => <Icon name={icons.soup}/>
    :sandwich => <Icon name={icons.sandwich}/>
    :salad => <Icon name={icons.salad}/>
    :pizza => <Icon name={icons.pizza}/>
    :croissant => <Icon name={icons.croissant}/>
    :fish => <Icon name={icons.fish}/>
  }
}
