// Saves each go where its round belongs, and keeps the stars and goes of the twelve.
import storage
import ./rules/go { Go }
import ./rules/goes { Goes, read_goes }
import ./rules/progress { Progress }
import ./rules/rounds { rounds }
import ./shelving
import ./workshop

live saved_progress = storage.slot("progress", Progress {})
live saved_goes = storage.slot("goes", Goes {}, from_text: read_goes)

// This already has the stars of a parcel that's in the air, so views read results.stet instead.
pub live progress = @saved_progress.value

// Only a change to a go saves it, so a tab that merely leaves a round can't undo another's throws.
pub fn save(go: Go) {
  match go.round.origin {
    :twelve => save_among_twelve(go)
    :shared(_) => shelving.change(it => it.keep(go))
    :draft => if go.landed.last() is some(latest) {
      workshop.note_throw(latest.lunch, latest.flight.aim)
    }
  }
}

// The twelve's stars and goes are filed by title, which a homemade round may share.
pub fn save_among_twelve(go: Go) {
  proved require go.round.origin == :twelve

  if go.is_complete() {
    @saved_progress.change(it => it.record(go.round.title, go.stars()))
  }

  @saved_goes.change(it => it.keep(go))
}

// The saved go at one of the twelve, or else a new one.
pub fn resume(index: Int) -> Go { @saved_goes.value.resume(rounds[index]) }

// Once they all have stars, that's round 1.
pub fn resume_first_without_stars() -> Go { resume(@progress.first_without_stars(rounds) else 0) }
