// One go at a round: the throws so far, and the lunches that they've delivered.
import ./aim { Aim }
import ./course { Course }
import ./flight { Flight }
import ./round { Round }

// `lunch` is a position in the round's orders.
pub data Attempt { lunch: Int, flight: Flight }

pub type Stars = Int where 0 <= it <= 3

// Deliveries aren't stored. A lunch is delivered if one of the landed attempts was a catch of it.
pub type Go {
  pub readonly round: Round,
  pub readonly landed: List<Attempt>,
  pub readonly in_air: Attempt?,
}
  // Every attempt is judged against the order that it's counted for, in this round's station.
  claim every attempt in @landed { attempt.is_for(@round) }
  claim if @in_air is some(flying) { flying.is_for(@round) }
  // No lunch is delivered twice.
  claim every lunch: Int { @landed.count(attempt => attempt.delivers(lunch)) <= 1 }
  claim if @in_air is some(flying) { not @landed.any(attempt => attempt.delivers(flying.lunch)) }
  // Nor is one thrown again once it's delivered.
  claim every later in 0..@landed.size {
    every earlier in 0..later { not @landed[earlier].delivers(@landed[later].lunch) }
  }

spec fn Attempt.is_for(self, round: Round) -> Bool {
  0 <= @lunch < round.orders.size
    and identical(@flight.course.order, round.orders[@lunch])
    and identical(@flight.course, Course(round, round.orders[@lunch], @flight.aim))
    and identical(@flight, Flight(round, round.orders[@lunch], @flight.aim))
}

fn Attempt.delivers(self, lunch: Int) -> Bool { @lunch == lunch and @flight.is_caught() }

pub fn Go.new(take round: Round) -> Go { Go { round, landed: [], in_air: none } }

pub fn Go.is_delivered(self, lunch: Int) -> Bool {
  claim result
    == any attempt in @landed { attempt.lunch == lunch and attempt.flight.ending == :caught }

  @landed.any(attempt => attempt.delivers(lunch))
}

pub fn Go.delivered(self) -> List<Int> {
  claim every lunch: Int { result.has(lunch) == @is_delivered(lunch) }

  @landed.filter(attempt => attempt.flight.is_caught()).map(attempt => attempt.lunch)
}

pub fn Go.can_throw(self, lunch: Int) -> Bool {
  @in_air is none and 0 <= lunch < @round.orders.size and not @is_delivered(lunch)
}

// Returns false, and changes nothing, if that lunch can't be thrown now.
pub fn Go.throw(edit self, lunch: Int, aim: Aim) -> Bool {
  claim result
    == (old @in_air is none and 0 <= lunch < @round.orders.size and not old @is_delivered(lunch))
  claim identical(self, Go { ..old self, in_air: @in_air })
  claim if not result { identical(self, old self) }
  claim if result {
    @in_air is some(flying)
      and flying.lunch == lunch
      and flying.flight.aim == aim
      and identical(flying.flight.course.order, @round.orders[lunch])
  }

  if not @can_throw(lunch) { return false }
  @in_air = Attempt { lunch, flight: Flight(@round, @round.orders[lunch], aim) }
  true
}

// Counts the throw that's in the air, if there is one.
pub fn Go.land(edit self) {
  claim @in_air is none and identical(@round, old @round)
  claim every lunch: Int {
    if old @is_delivered(lunch) { @is_delivered(lunch) }
  }

  claim if old @in_air is some(flying) {
    identical(@landed, old @landed + [flying])
  } else {
    identical(self, old self)
  }

  if @in_air.take() is some(flying) { @landed.push(flying) }
}

// The go as it will be once the parcel that's in the air has landed.
pub fn Go.settled(self) -> Go {
  claim result.in_air is none and identical(result.round, @round)
  claim identical(result.landed, if @in_air is some(flying) { @landed + [flying] } else { @landed })

  var settled = self
  settled.land()
  settled
}

// The first lunch that's still to be delivered.
pub fn Go.next_lunch(self) -> Int? {
  claim if result is some(lunch) { 0 <= lunch < @round.orders.size and not @is_delivered(lunch) }
  claim (result is none) == every lunch in 0..@round.orders.size { @is_delivered(lunch) }

  for lunch in 0..@round.orders.size {
    if not @is_delivered(lunch) { return lunch }
  }

  none
}

pub fn Go.is_complete(self) -> Bool {
  claim result == every lunch in 0..@round.orders.size { @is_delivered(lunch) }

  @next_lunch() is none
}

pub fn Go.misses(self, lunch: Int) -> List<Attempt> {
  @landed.filter(attempt => attempt.lunch == lunch and not attempt.flight.is_caught())
}

// A throw that works, once this lunch has been missed three times.
pub fn Go.hint(self, lunch: Int) -> Aim? {
  if @misses(lunch).size >= 3 { @round.orders[lunch].solution } else { none }
}

// The most throws that earn three stars. Twice as many earn two.
pub fn Go.par(self) -> Int { 3 * @round.orders.size }

pub fn Go.stars(self) -> Stars {
  claim (result > 0) == @is_complete()
  claim (result == 3) == (@is_complete() and @landed.size <= 3 * @round.orders.size)
  claim (result >= 2) == (@is_complete() and @landed.size <= 6 * @round.orders.size)

  if not @is_complete() { return 0 }
  if @landed.size <= @par() { 3 } else if @landed.size <= 2 * @par() { 2 } else { 1 }
}
