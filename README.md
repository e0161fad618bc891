# Catch on the Ring

Throw lunches to your neighbors inside a spinning space station. Every throw is shown twice, on one
clock: from inside, where it swerves and loops, and from outside, where it's a straight line. Twelve
rounds take you past trees, spokes and the hub, and the last four ask for a loop back to your own hands.

Pick a lunch, drag in the inside view or use the sliders, and press **Throw**. The arrow keys aim and
T throws. The replay bar skips, replays, scrubs and slows a flight. After each miss the
dotted preview reaches further, and after three there's a hint. Stars are kept in your browser.

    stet run --watch    # serves it at http://127.0.0.1:8080
    stet prove          # proves the claims
    stet test           # runs the tests, and needs Chromium
    stet release        # writes the site to site/dist

It's written in Stet, and needs Node 22.15 or later to build. Stet's pages are experimental, and this
one has been tried only in Chromium.

## The rules it keeps

**A neighbor catches a parcel only if it comes within reach slowly enough relative to her.**

- Proved: a flight ends in a catch only if the parcel is then within 1.4 m of her hands, and no faster
  than her limit. It never flies on past a moment when she could have caught it, or when it's touching
  something. Those moments are a hundredth of a second apart.
- Only tested: the formulas for that distance and speed, and the obstacles' shapes. Flights in every
  round are compared with a separate model, which stays inside the station and adds up centrifugal and
  Coriolis forces.

**Each lunch can be delivered only once.**

- Proved: in one go at a round, no lunch is caught twice, and each throw is judged against its own
  order. A throw is refused exactly when that lunch is delivered, there's no such lunch, or a parcel is
  in the air. A round earns stars exactly when all of its lunches are delivered.
- Only tested: that the page's buttons, keys and replays use these rules as they should.

**Both views show the same flight and the same ordered list of contacts.** A flight is worked out once,
with no view in mind, and one function draws both pictures from that record.

- Proved: a flight's contacts are in order of time, and the last is its one ending. What playback has
  reached is always the start of that list, with none skipped.
- Only tested: that the list has every contact, that both views list it alike, and that each picture has
  the trail, the people and the obstacles in the right places. Tests read back pixels for that.

It's also tested that every lunch can be delivered, by playing the whole game. Nothing checks how the
sounds sound or how the confetti looks.

## Where the brief was silent

- Parcels don't bounce, so that they stay straight. The floor, the hub, a tree, a spoke or a tower ends
  a flight, and so do twenty seconds adrift. Residents don't block a parcel.
- A contact is an ending, a pass within someone's reach, or the warming of a lunch.
- A pass is listed when the parcel comes within anyone's reach, and that includes yours, in every round.
  Leaving your hands isn't a pass. Nor is the approach that ends in a catch, or coming within reach at
  the very moment that the flight ends.
- A lunch is warmed once, so only its first pass through its heat lamp is listed. The lamp does nothing
  to anyone else's lunch, and isn't drawn for it.
- Each lunch has one owner, and nobody else will catch it.
- "Relative to her" is the speed that she sees, as the station and her skateboard carry and turn her.
  Speeds are shown rounded up, so one that's over a limit never reads as equal to it.
- Your own lunch has to pass through a heat lamp, so a little toss doesn't count as a loop.
- Three stars take at most three throws a lunch, and two take at most six. Every round is open from the
  start. Choosing a round or reloading starts it afresh, and only the best stars are saved.
- On a phone, the two views share one list of contacts. Both still number them.
- With reduced motion, the station turns only during a flight, and there's no confetti.

## The code

- site/src/rules/ has the physics, the rounds and the claims, with no vars or views. Start with
  line.stet, flight.stet and shift.stet.
- site/src/drawing/ paints a `Scene` on a 2D canvas, from either viewpoint.
- site/src/game.stet has the state of play. The files beside it have the views, words, keys and sounds.

The page uses Stet's look, icons, dialog, shortcuts and tooltips. It leaves out tabs, since their arrow
keys would abandon a round where here they aim; extra/data_table, since the contacts are a short list
that mustn't be sorted; extra/zoomable, since dragging the picture aims; and toasts, since a verdict has
to stay while the next throw is lined up.
