// The figures of the piece that's picked in the draft.
import browser
import icons { Icon }
import ./rules/design {
  Bearing, Lamp, Lunch, Neighbor, Owner, Span, Spoke, Tree, crown_heights, crown_radii, from_tenths,
  lamp_heights, limits, opening_heights, shortest_opening, tower_heights,
}
import ./rules/draft { Piece, bearing_of }
import ./rules/resident { Person }
import ./rules/round { Dish }
import ./wording
import ./workshop

// Makes a figure that's being typed count. A field that's removed while it has the focus reports
// nothing, and only a click or a key is sure to have moved the focus first.
pub fn leave_field() {
  field = document.query_selector(".fields input:focus")?.as<HTMLElement>() else return
  field.blur()
  await next_draw()
}

task leave_field_with_page {
  loop {
    await Window.wait_for(["visibilitychange", "pagehide"])
    await leave_field()
  }
}

pub view Inspector() {
  piece = workshop.picked

  <section class="inspector" aria-label="Figures">
    <header>
      <h3>{wording.piece(piece)}</h3>
      <button
        class="small"
        aria-label="Remove from the draft"
        disabled={not workshop.draft.can_remove(piece)}
        on.click={workshop.remove(piece)}
      >
        "Remove"
      </button>
    </header>
    <div class="fields" key={workshop.picked_index}>
      match piece {
        :lunch(at, lunch) => <LunchFields lunch={lunch} on.set={workshop.put(:lunch(at, value))}/>
        :thing(at, :tree(tree)) => <TreeFields
          tree={tree}
          on.set={workshop.put(:thing(at, :tree(value)))}
        />
        :thing(at, :spoke(spoke)) => <SpokeFields
          spoke={spoke}
          on.set={workshop.put(:thing(at, :spoke(value)))}
        />
      }
    </div>
  </section>
}

view LunchFields(lunch: Lunch, on.set: Lunch) {
  fn set_owner(owner: Owner) { on.set(Lunch { ..lunch, owner }) }

  <label>
    "Dish"
    <select value={lunch.dish} on.change={on.set(Lunch { ..lunch, dish: value })}>
      for dish in Dish.all { <option value={dish.name}>{dish.title}</option> }
    </select>
  </label>
  <label>
    "Owner"
    <select value={lunch.person()} on.change={on.set(workshop.draft.handed_to(lunch, value))}>
      for person in Person.all {
        is_taken = person != lunch.person() and workshop.draft.has_lunch_for(person)
        <option value={person.name} disabled={is_taken}>{person.title}</option>
      }
    </select>
  </label>
  match lunch.owner {
    :neighbor(her) => <NeighborFields her={her} on.set={set_owner(:neighbor(value))}/>
    :you(lamp) => <LampFields lamp={lamp} on.set={set_owner(:you(value))}/>
  }
}

type Footing = floor | tower

view NeighborFields(her: Neighbor, on.set: Neighbor) {
  <Place name="Place" bearing={her.bearing} on.set={on.set(Neighbor { ..her, bearing: value })}/>
  <Figure
    name="Limit"
    unit="m/s"
    tenths={her.limit}
    span={limits}
    on.set={on.set(Neighbor { ..her, limit: value })}
  />
  <label>
    "Stands on"
    <select
      value={if her.tower is none { Footing.floor } else { Footing.tower }}
      on.change={on.set(Neighbor { ..her, tower: if value == :tower { 30 } else { none } })}
    >
      <option value="floor">"The floor"</option>
      <option value="tower">"A tower"</option>
    </select>
  </label>
  if her.tower is some(height) {
    <Figure
      name="Tower height"
      tenths={height}
      span={tower_heights}
      on.set={on.set(Neighbor { ..her, tower: value })}
    />
  }
}

view LampFields(lamp: Lamp, on.set: Lamp) {
  <Place name="Lamp place" bearing={lamp.bearing} on.set={on.set(Lamp { ..lamp, bearing: value })}/>
  <Figure
    name="Lamp height"
    tenths={lamp.height}
    span={lamp_heights}
    on.set={on.set(Lamp { ..lamp, height: value })}
  />
}

view TreeFields(tree: Tree, on.set: Tree) {
  <Place name="Place" bearing={tree.bearing} on.set={on.set(Tree { ..tree, bearing: value })}/>
  <Figure
    name="Crown height"
    tenths={tree.height}
    span={crown_heights}
    on.set={on.set(Tree { ..tree, height: value })}
  />
  <Figure
    name="Crown radius"
    tenths={tree.radius}
    span={crown_radii}
    on.set={on.set(Tree { ..tree, radius: value })}
  />
}

// One end of the opening pushes the other along, so they can be set in either order.
view SpokeFields(spoke: Spoke, on.set: Spoke) {
  <Place name="Place" bearing={spoke.bearing} on.set={on.set(Spoke { ..spoke, bearing: value })}/>
  <Figure
    name="Open from"
    tenths={spoke.bottom}
    span={Span { ..opening_heights, high: opening_heights.high - shortest_opening }}
    on.set={on.set(Spoke { ..spoke, bottom: value, top: max(spoke.top, value + shortest_opening) })}
  />
  <Figure
    name="Open to"
    tenths={spoke.top}
    span={Span { ..opening_heights, low: opening_heights.low + shortest_opening }}
    on.set={on.set(Spoke {
      ..spoke,
      top: value,
      bottom: min(spoke.bottom, value - shortest_opening),
    })}
  />
}

// A field for a figure in tenths, with a button at each end for single steps.
view Figure(name: Str, unit: Str = "m", tenths: Int, span: Span, on.set: Int) {
  fn set(chosen: Int) { on.set(chosen.clamp(span.low, span.high)) }

  <div class="figure">
    <span>{name} " " <small class="unbroken">"({unit})"</small></span>
    <button class="icon small" aria-label="{name}: less" on.click={set(tenths - 1)}>
      <Icon name={icons.minus}/>
    </button>
    <input
      type="number"
      inputmode="decimal"
      aria-label={name}
      min={from_tenths(span.low)}
      max={from_tenths(span.high)}
      step="0.1"
      value={from_tenths(tenths).to_fixed(1)}
      on.change={
        typed = value.to_float() else return
        on.set((typed * 10.0).round().to_int_clamped(span.low, span.high))
      }
    />
    <button class="icon small" aria-label="{name}: more" on.click={set(tenths + 1)}>
      <Icon name={icons.plus}/>
    </button>
  </div>
}

type Side = left | right

// A place is some degrees and a side, as it's worded. Degrees typed with a minus are to the left.
view Place(name: Str, bearing: Bearing, on.set: Bearing) {
  fn set(degrees: Int, side: Side) {
    on.set(bearing_of(if side == :left { -degrees.abs() } else { degrees }))
  }

  live side = if bearing < 0 { Side.left } else { Side.right }

  <div class="figure">
    <span>{name} " " <small>"(°)"</small></span>
    <button class="icon small" aria-label="Move left" on.click={on.set(bearing_of(bearing - 1))}>
      <Icon name={icons.chevron_left}/>
    </button>
    <input
      type="number"
      inputmode="numeric"
      aria-label={name}
      min="0"
      max="180"
      value={"{bearing.abs()}"}
      on.change={
        typed = value.to_float() else return
        set(typed.round().to_int_clamped(-180, 180), @side)
      }
    />
    <button class="icon small" aria-label="Move right" on.click={on.set(bearing_of(bearing + 1))}>
      <Icon name={icons.chevron_right}/>
    </button>
  </div>
  <label>
    "Side"
    <select value={@side} disabled={bearing % 180 == 0} on.change={set(bearing.abs(), value)}>
      for each in Side.all { <option value={each.name}>{each.name}</option> }
    </select>
  </label>
}
