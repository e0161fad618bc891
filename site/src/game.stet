// The go that this tab is playing, the lunch in hand, the aim, and the throw.
import ./clock
import ./reloading
import ./results
import ./rules/aim { Aim }
import ./rules/design { Design }
import ./rules/go { Go }
import ./rules/rounds { index_of }
import ./saving
import ./sound

// This draws a loop, and delivers nothing.
const first_aim = Aim { angle: -42, speed: 84 }

pub var go = reloading.opening_go
pub live is_in_air = @go.in_air is not none

// The draft is either being made or being tried. A reload always goes back to making it.
var is_making = @go.round.origin == :draft

// What this tab is doing. While the draft is being made, the go is an empty one at it, and nothing
// can be thrown. One of the twelve goes by its position among them.
pub type Activity = making | trying | playing_twelve(Int) | playing_shared(Design)

pub live activity: Activity = match @go.round.origin {
  :draft => if @is_making { :making } else { :trying }
  :twelve => :playing_twelve(index_of(@go.round.title) else panic("it's one of the twelve"))
  :shared(design) => :playing_shared(design)
}

task remember_round {
  restart on @activity

  reloading.remember(@go.round)
}

// The lunch that the next throw is for.
pub var lunch = latest_lunch(@go)
pub var aim = latest_aim(@go)

// The lunch in hand is still to be delivered, as long as any is.
tested claim @go.is_complete() or not @go.is_delivered(@lunch)

// Leaves the current go for another. `to_make` opens the draft to be made, and not tried.
pub fn take_up(take go: Go, to_make: Bool = false) {
  @go = go
  @is_making = to_make
  @lunch = latest_lunch(@go)
  @aim = latest_aim(@go)
  clock.reset(@go)
}

// The lunch of a go's latest throw, unless that delivered it.
fn latest_lunch(go: Go) -> Int {
  latest = go.landed.last() else return 0
  if latest.flight.is_caught() { go.next_lunch() else latest.lunch } else { latest.lunch }
}

fn latest_aim(go: Go) -> Aim { go.landed.last()?.flight.aim else first_aim }

pub fn choose_lunch(chosen: Int) {
  if @go.is_delivered(chosen) { return }
  @lunch = chosen
  resume_aiming()
}

pub fn choose_next_lunch() {
  count = @go.round.orders.size
  for step in 1..=count {
    candidate = (@lunch + step) % count
    if not @go.is_delivered(candidate) { return choose_lunch(candidate) }
  }
}

pub fn set_aim(chosen: Aim) {
  @aim = chosen
  resume_aiming()
}

// A parcel that's in the air stays on show until it lands, and so does the throw that ends a round.
fn resume_aiming() {
  if not @is_in_air and not @go.is_complete() { clock.put_flight_away() }
}

pub fn throw() {
  if not @go.throw(@lunch, @aim) { return }
  clock.show_flight(@go.in_air else panic("a throw left nothing in the air"))
  results.hold_back()
  saving.save(@go.settled())
  sound.play_throw()
}

// The clock calls this when a flight has played to its end, or is skipped.
pub fn land() {
  @go.land()
  if @go.is_delivered(@lunch) { @lunch = @go.next_lunch() else @lunch }
}
