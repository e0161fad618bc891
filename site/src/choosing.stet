// Takes this tab from one go to another: by choosing a round, finishing or removing one, or
// starting over.
import widgets/dialog
import ./game
import ./results
import ./rules/design { Design }
import ./rules/go { Go }
import ./rules/rounds { rounds }
import ./saving
import ./shelving
import ./workshop

pub fn choose_round(index: Int) {
  if game.activity != :playing_twelve(index) { game.take_up(saving.resume(index)) }
}

pub fn choose_shared(design: Design) {
  if game.activity != :playing_shared(design) and shelving.listed.resume(design) is some(go) {
    game.take_up(go)
  }
}

pub action remove_shared(design: Design) {
  skip if running

  is_agreed = await dialog.confirm(
    "Remove “{design.title}”?",
    detail: "Its stars and any unfinished go are dropped too. Its link will still open it afresh.",
    accept: "Remove",
    decline: "Keep it",
    is_destructive: true,
  )
  if is_agreed { shelving.change(it => it.remove(design)) }
}

// This tab or another may remove the round that's being played.
task leave_removed_round {
  run while game.activity is :playing_shared(design) and not shelving.listed.rounds.has(design)

  game.take_up(saving.resume_first_without_stars())
}

pub fn make_round() { game.take_up(Go(workshop.round), to_make: true) }

pub fn try_draft() {
  if workshop.faults.is_empty() { game.take_up(Go(workshop.round)) }
}

// Another tab may change the draft, and what's tried has to be what would be shared.
task leave_outdated_trial {
  run while game.activity == :trying and game.go.round != workshop.round

  make_round()
}

// After the last round, or a shared one, comes any that was skipped.
pub live next_round: Int? = match game.activity {
  :playing_twelve(index) if index + 1 < rounds.size => index + 1
  else => results.progress.first_without_stars(rounds)
}

// What the main button does.
pub fn throw_or_move_on() {
  if not game.go.is_complete() {
    game.throw()
  } else if game.activity == :trying {
    make_round()
  } else {
    game.take_up(saving.resume(@next_round else 0))
  }
}

// The finished go was dropped at its last throw, so whatever is saved now is another tab's.
pub fn play_again() { game.take_up(Go(game.go.round)) }

pub live can_start_over = not game.is_in_air and not game.go.landed.is_empty()

pub action start_over() {
  skip if running

  if not game.go.delivered().is_empty() {
    asked_about = copy game.go.round
    is_agreed = await dialog.confirm(
      "Start this round over?",
      detail: "The lunches that you've delivered go back on order. Your stars stay.",
      accept: "Start over",
      decline: "Keep playing",
      is_destructive: true,
    )

    // Another tab may have moved this one out of the round while the question was up.
    if not is_agreed or game.go.round != asked_about { return }
  }

  game.take_up(Go(game.go.round))
  saving.save(game.go)
}
