// Takes the counter's place while a round is being made: its title, what's in it, and its faults.
import icons { Icon }
import ./lunch_card { LunchCard }
import ./results
import ./rules/draft { Piece }
import ./trial
import ./wording
import ./workshop

pub view Editor() {
  <div class="counter">
    <div class="briefing">
      <h2 class="eyebrow">"Your draft"</h2>
      <label class="title-field">
        "Title"
        <input value={workshop.draft.design.title} on.input={workshop.set_title(value)}/>
      </label>
    </div>
    <div class="contents">
      <div class="orders" role="group" aria-label="Lunches">
        for lunch, order in workshop.round.orders key lunch {
          <LunchCard
            order={order}
            is_chosen={lunch == workshop.picked_index}
            is_ticked={results.is_ticked(lunch)}
            on.choose={workshop.pick(lunch)}
          />
        }
      </div>
      <div class="things" role="group" aria-label="Trees and spokes">
        for index, piece in workshop.pieces key index {
          if piece is :thing(_, _) { <ThingChip index={index} piece={piece}/> }
        }
      </div>
      <Additions/>
    </div>
    <div class="outcome">
      <trial.Actions/>
      <div class="faults" role="status">
        for index, fault in workshop.faults key index { <p class="bad">{wording.fault(fault)}</p> }
      </div>
    </div>
  </div>
}

view ThingChip(index: Int, piece: Piece) {
  <button
    class="plain thing"
    aria-pressed={index == workshop.picked_index}
    on.click={workshop.pick(index)}
  >
    "{wording.piece(piece)}, {wording.place(piece.bearing())}"
  </button>
}

view Additions() {
  <div class="additions">
    <Addition
      noun="lunch"
      is_allowed={workshop.draft.can_add_lunch()}
      on.add={workshop.add_lunch()}
    />
    <Addition noun="tree" is_allowed={workshop.draft.can_add_thing()} on.add={workshop.add_tree()}/>
    <Addition
      noun="spoke"
      is_allowed={workshop.draft.can_add_thing()}
      on.add={workshop.add_spoke()}
    />
  </div>
}

view Addition(noun: Str, is_allowed: Bool, on.add) {
  <button class="small" aria-label="Add a {noun}" disabled={not is_allowed} on.click={on.add()}>
    <Icon name={icons.plus}/>
    {noun}
  </button>
}
