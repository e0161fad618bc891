// The card for one lunch, at the counter or in the draft.
import icons { Icon }
import ./drawing/people { color_of }
import ./prose { Prose }
import ./rules/round { Dish, Order }
import ./wording

pub view LunchCard(
  order: Order,
  is_chosen: Bool,
  is_delivered: Bool = false,
  is_ticked: Bool = false,
  on.choose,
) {
  <button
    class="plain ticket"
    aria-pressed={is_chosen}
    disabled={is_delivered}
    on.click={on.choose()}
  >
    <span class="dish" style.background-color={color_of(order.recipient.person)}>
      if is_delivered { <Icon name={icons.check}/> } else { <DishIcon dish={order.dish}/> }
      if is_ticked { <Tick/> }
    </span>
    <strong>{wording.order_title(order)}</strong>

    // The terms keep their room once they're hidden, so that a delivery moves nothing below.
    <small class.spent={is_delivered}><Prose text={wording.order_terms(order)}/></small>
    if is_delivered { <small>"Delivered"</small> }
  </button>
}

pub view Tick() {
  <span class="tick" role="img" aria-label="Ticked"><Icon name={icons.check}/></span>
}

view DishIcon(dish: Dish) {
  match dish {
    :soup => <Icon name={icons.soup}/>
    :sandwich => <Icon name={icons.sandwich}/>
    :salad => <Icon name={icons.salad}/>
    :pizza => <Icon name={icons.pizza}/>
    :croissant => <Icon name={icons.croissant}/>
    :fish => <Icon name={icons.fish}/>
  }
}
