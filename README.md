# Catch on the Ring

Catch on the Ring is a browser game about throwing things inside a spinning space station. You deliver
lunches to your neighbors round the ring, past trees, spokes and the hub. Every throw is shown twice, on
one clock: from inside, where it swerves and loops, and from outside, where it's a straight line. The
game comes with twelve rounds, which are called **the twelve**. The last four ask for a loop back to
your own hands. You can also make a round of your own, and send it to a friend as a link.

## Starting it

The game is written in Stet, and needs Node 22.15 or later to build. Run the first of these commands in
this folder, and open the address.

    stet run --watch    # serves it at http://127.0.0.1:8080
    stet prove          # proves the claims
    stet test           # runs the tests, and needs Chromium
    stet release        # writes the site to site/dist

## How to play

Pick a lunch, set an angle and a speed, and press **Throw**. You can aim with the sliders, with the arrow
keys, or by dragging in the inside view, and T throws too. Try it in round 1, "Next door":

1. Set **Angle** to 15° right, and **Speed** to 9.9 m/s. The dots show where the soup will fly.
2. Press **Throw**. The soup arcs over to Mina in the inside view, and flies straight in the outside one.
3. The page says "Delivered!", and lists "Caught by Mina, at 9.4 m/s" at 1.10 s. She catches anything up
   to 12.0 m/s, so that was slow enough. You've earned three stars.

That line in the list is a **contact**, which is something that the parcel met on its way. The replay bar
lets you skip a flight, play it again, wind it back or slow it down.

One play of a round, from its first throw to its last delivery, is a **go**. The fewer throws a go takes,
the more stars it earns. Your browser keeps your stars and your unfinished goes.

## How to make and share a round

1. Press **Make a round**. This opens your **draft**, which starts with soup for Mina.
2. Give it a title, and add lunches, trees and spokes. Pick one from the list or in the inside view, and
   drag it or set its figures.
3. Press **Try it**, and deliver every lunch. Each one that you deliver is **ticked**. In a draft that you
   haven't changed, the throw above does it.
4. Press **Share**, and send the link that it shows and copies.

The round is then among your **shared rounds**, in the row under the twelve. A friend who opens the link
gets it among theirs.

## What's proved, at a glance

A proof covers every case, while a test tries only some. The proofs are about the game's rules. **What's
drawn and written, what the controls do, saving, and a second tab are only tested.** The proofs also take
the physics as given, and that's tested against a separate model.

| The promise | Proved | Only tested |
|-|-|-|
| A catch is within her reach, and slow enough | How every flight ends | The physics and the pictures |
| Each lunch is delivered only once | In any go, even one that you come back to | The buttons, and saving |
| Both views show the same flight and contacts | The list, and where its marks belong | The words and the painting |
| A round that's shared can be finished | That its maker's throws finish it | That a hint describes them |
| A friend gets exactly the round that you made | That a link reads back as its draft | The clipboard and the address bar |
| No round costs another its stars or its go | Recording, sharing, adding and removing | Saving, with several tabs |
| With the sound off, no note plays | That the sound player is asked for none | Which notes it's asked for |
| Throw fits on the screen, and stays still | Nothing | All of it |

## The rules

Each group of rules ends by saying how far it's proved.

### Flights

- Each lunch has one owner, and nobody else will catch it. She catches it as soon as it's within 1.4 m of
  her hands, and no faster than her limit. That's the speed that she sees, as the station and her
  skateboard carry and turn her.
- Your own lunch has to pass through a heat lamp first, so a little toss doesn't count as a loop. The lamp
  does nothing to anyone else's lunch, and isn't drawn for it.
- Parcels don't bounce, so that they stay straight. The floor, the hub, a tree, a spoke or a tower ends a
  flight, and so do twenty seconds adrift. People don't block a parcel, and are never inside an obstacle.
- A flight is judged every hundredth of a second.
- Juno skates in round 8. She stops 14.00 s after the throw, about 2.6 m short of the spoke, and from then
  on she's like anyone who stands.

It's proved that a flight ends in a catch, in a crash or adrift only as these rules say, and that it never
flies on past a catch or through an obstacle. That holds whether she's skating or standing, and a skater who
has stopped is proved to stay put and to see the speeds that anyone standing there would.

The proofs don't question the formulas, the obstacles' shapes, or figures such as the 1.4 m. Those are
tested against a model that has its own, and works with centrifugal and Coriolis forces. The two have to
list the same contacts for all 27,331 aims with each lunch of the twelve, and for a sample of throws in
homemade rounds. It's only tested that every lunch can be delivered, when and where Juno stops, that nobody
is in an obstacle, which obstacle a crash names, and that the pictures show things where a parcel meets them.

### Contacts

- Both views show the same flight, and the same contacts, numbered from 1 in order of time. At any moment
  of a flight or a replay, they show just the contacts so far.
- A contact is a pass, the warming of a lunch, or the flight's one ending, which comes last. A lunch is
  warmed only the first time that it goes through its lamp.
- A pass is listed once each time that the parcel comes within anyone's reach, including yours, and says
  why it wasn't a catch. Leaving your hands isn't a pass. Nor is the approach that ends in a catch, or
  coming within reach at the very moment that the flight ends.
- "Too fast" gives the slowest speed of that pass, once the lunch is warm. Speeds are shown rounded up, so
  one that's over a limit by more than rounding never reads as equal to it.
- Each number has a stem to the place where the parcel was. It's wholly inside its picture, and covers no
  other number and no contact's place. Numbers that are close together stand in a row, or swing to the side.
  If that leaves one without room, they're all packed closely, each as near to its contact as it can be.
- The digits stay at least eight CSS pixels high. They shrink only in a picture that's under 120 pixels
  wide, or if they can't all be packed in.

It's proved that the list holds just these contacts, in order and with true reasons, and that each view's
marks are those same contacts in their right places. It's also proved that a speed that's "Too fast" is
over her limit before it's rounded. That relies on nobody being in a round twice, which is tested for the
twelve, and checked whenever a homemade round is changed or read.

That no number is hidden is checked whenever they're placed, and they shrink until none is. No test has
seen them need to in a picture of 146 pixels or more. The lists' words, the rounding and the painting are
only tested.

### Goes, stars and help

- A lunch is delivered only once in a go, and stays delivered. You can throw any other lunch of the round,
  so long as no parcel is in the air.
- A throw counts once it leaves your hands. If you leave or reload while it's in the air, it has landed,
  with any delivery and stars that it earns.
- Delivering every lunch earns three stars for at most three throws a lunch, two for at most six, and
  otherwise one. Each round keeps its best stars.
- Every round is open from the start. Once all of the twelve have stars, finishing any of them shows the
  game's ending.
- After a miss, the verdict says how near it came, and stays while you aim again. Three misses with a lunch
  bring a hint, which gives an angle and a range of speeds.
- The dotted preview starts as a sixth of the flight, or 0.8 s if that's more. Each miss lengthens it, and
  five show all of it. Round 1 shows all of it from the start.
- Each round keeps its own unfinished go. When you come back or reload, you have the same deliveries, count
  of throws, gray trails, length of preview and hint. The aim is that of the latest throw, which can be
  replayed. So is the lunch in hand, unless that throw delivered it. Choosing the round that you're in
  changes nothing.
- A finished go ends when you leave it, reload or press **Play it again**. That round then starts afresh.
- **Start over** drops this round's go, and asks first if a lunch has been delivered. It's disabled before
  the first throw and while a parcel is in the air. Once the round is done, **Play it again** takes its place.
- A new tab opens the **opening round**, which is the first of the twelve that has no stars, or else round 1.
  So does a reload, unless the tab was in a round whose go has a throw and is unfinished, or was making or
  trying the draft. Then it comes back to that round, or to the draft.
- Making, sharing, opening, playing or removing a round never changes another round's stars or go, even if
  they have the same title, or another tab does it.
- A saved go that can't be read starts afresh, and costs no stars. If the browser won't save, the page says
  so, and the goes last until you reload.

It's proved that no lunch is caught twice, that a throw is judged by its own aim and lunch in its own round,
and that it's refused exactly when it should be. So are the stars that a go earns, that the better result
is kept, and that a go comes back with just the throws that you left. Recording one round's stars or go is
proved to change no other's, and the code that records the twelve's is never given a homemade round.

The rest is only tested, including that no other code changes the twelve's stars and goes.

### The draft

- You have one draft, which the browser keeps. Its places are in whole degrees, and other figures in tenths.
- The title has 1 to 40 characters. They're counted as Unicode code points, and spaces count.
- There are one to four lunches, each with a dish and a different owner. A neighbor has a limit of 2.0 to
  16.0 m/s, and stands on the floor or on a tower 2.0 to 6.0 m high. Nobody skates, not even Juno. Your own
  lunch has your usual place and limit, and a heat lamp 2.0 to 10.0 m up.
- There are up to six trees and spokes. A crown's middle is 1.0 to 4.0 m up, and its radius is 0.5 to 2.0 m.
  A spoke's opening is at least 2.0 m long, between 0.4 and 11.0 m up, so one end pushes the other along.
- A typed figure counts at Enter, or when you leave its field in any way, even by leaving the page. It goes
  to the thing that it was typed for, and one that's out of range becomes the nearest that's allowed.
- Dragging moves a thing round the ring, and raises or lowers a lamp, a crown or a tower.
- Everyone's hands are at least 3 m from anyone else's, and 0.75 m from any tree, spoke or tower. The lamp
  is more than 6 m from yours. Obstacles may overlap each other and the lamp. While things clash, or the
  title won't do, the page says so, and the draft can't be tried or shared.
- **Try it** starts a new go, with the whole flight previewed, and no hints or stars. That go isn't kept.
  If another tab changes the draft meanwhile, you go back to making it.
- The draft remembers the latest throw that delivered each lunch, even if its dish or owner changes. A lunch
  is ticked exactly when that throw would deliver it in the draft as it now stands.

It's proved which throw is remembered, and when a lunch is ticked. It's also proved that a draft has no
faults exactly when its title and distances keep these rules, give or take a nanometer for rounding. The
ranges and counts are checked whenever a draft or a link is read. The fields, the dragging, the buttons and
which clash the page names are only tested.

### Links

- **Share** needs every lunch ticked. Its link holds the round and those throws, and always opens that very
  version, whatever you change or share later.
- Opening a link adds its round to your shared rounds and chooses it, and replaces nothing. The link then
  leaves the address bar, so a reload doesn't open it again.
- Links that are opened at the same moment are each listed once, in any order, with each tab in its own.
- A link that's damaged, breaks a rule for drafts, or has a throw that doesn't deliver, gets a message and
  changes nothing.

It's proved that a link is written, read or added only for a draft with no faults and every lunch ticked,
and that its text alone reads back as that draft. The friend's round is proved to have the title, lunches,
people, lamp and obstacles that its maker tried, and to be finished by the maker's throws.

It's only tested that a throw then has the same contacts, that the page opens each link as it should, and
that a link's checksum catches damage.

### Shared rounds

- A shared round plays by all the usual rules, with hints from its maker's throws. Its stars don't count
  toward the 36, and it never shows the game's ending. Once it's done, the main button leads to the opening
  round.
- Two shared rounds are the same if their titles, lunches, trees and spokes are, in the same order. The
  maker's throws don't count. A round is listed only once, so opening or sharing it again leaves it in its
  place, with its go, stars and hints.
- A round stays in the list until it's removed or replaced. Any tab that's in it then goes to the opening
  round. **Remove** asks first, and drops the round's go and stars too.
- **Sharing again** replaces the version that you last shared, if the draft differs from it but has exactly
  its title, and that version is in the list and unplayed. It doesn't ask, but its message says so. A round
  that's new to the list starts afresh, and takes the replaced version's place, or else goes last.
- A version is unplayed if it has no stars and no throw in an unfinished go, whichever tab played it. A go
  that was started over has no throws.
- The browser remembers the one version that you last shared, through reloads and between tabs. Every Share
  sets it, and nothing else changes it, so if you remove it and then open its link, it can still be
  replaced. Rounds that were shared before the page kept track don't count.

It's proved which rounds the list holds after sharing, adding, playing or removing one, with which goes,
stars and hints, and which version is remembered. So is the order after Share. In particular, sharing or
adding never changes a round that has stars or a saved throw. That the page uses these rules, which message
it shows, and that the list is saved while other tabs save too, are only tested.

### The screen and the sound

- The controls for a throw stay still on the screen during a round, unless you scroll. Nothing that grows or
  shrinks is above a control, so on a phone the verdict comes after the replay bar. Contacts that are cleared
  leave a blank until you scroll up or change rounds.
- No parts of the page overlap, and both views and Throw fit on the screen together once you've scrolled to
  them.
- On a phone that's up to 480 pixels wide and at least 750 high, a round opens with both views and Throw in
  sight, and the controls at full size. The inside view shrinks as far as that takes, down to 146 pixels, and
  the page goes back to the top if that view had been scrolled out of sight.
- On an upright phone, the two views share one list of contacts, and a title gets four lines at most.
- The shared rounds stay in one row with **Make a round**, which scrolls sideways if there are many. A title
  is shortened there if need be, so that its round fits with its **Remove**.
- A catch throws confetti. With reduced motion there's none, and the station turns only during a flight.
- With the sound off, no note plays.

It's proved that the game's sound player is asked for notes only while the sound is on. Nothing checks that
all sound goes through that player, and no test hears the lamp's notes or the browser's own output.

The layout is only tested, mostly on sixteen sizes of screen. Stillness is tried with a touch screen and
without, and so is how a round opens, at 390 by 800. Overlaps and the fit on other screens are tried only
without one, where the controls are smaller.

## Known limits

- Stet's pages are experimental, and this one has been tried only in Chromium.
- Two tabs don't follow each other's throws. Where both play one round, the go that changed last is kept,
  and the other tab's throws and deliveries in it are lost. Its stars aren't.
- If you press in two tabs within a few milliseconds, one tab's change can be lost. Opening a link is safe
  at any moment.
- Rounding may refuse a speed that's exactly at her limit. The verdict is then "Too fast!", with the same
  figure for the speed and the limit.
- A decimal comma works only where the browser's language uses one. Elsewhere the browser may drop it, so
  that 9,5 is read as 95, and becomes the largest figure that's allowed.
- A double click on the draft's **Remove** removes two things, with no undo.
- Passing through "You" as a lunch's owner resets a neighbor's place, tower and limit.
- At 320 pixels wide, several shared rounds' titles shrink to about two letters.
- T doesn't throw with a Russian keyboard layout.
- The tests that read digits off the pictures need the system's font to be DejaVu Sans. With Liberation
  Sans they take a 3 for a 0, and fail.

## The code

Everything is in site/src/, apart from the styles in site/style.css.

**rules/** has the physics, the rounds and the claims, with no vars or views. Start with line.stet,
flight.stet, go.stet and goes.stet. For homemade rounds, read design.stet, draft.stet, challenge.stet and
shelf.stet. A link holds a `Draft` as JSON, so links that have been sent depend on that type's shape.
listing.stet says what a list of contacts has to hold, and model.tests is the separate model. Both are kept
apart from the code that they check.

**drawing/** paints a `Scene` on a 2D canvas, from either viewpoint.

These files hold the state of play. The others beside them have the views, words, keys, drags and sounds.

| File | Its job |
|-|-|
| game.stet | Holds this tab's go, lunch and aim, and throws. Its `activity` says what the tab is doing. |
| choosing.stet | Moves the tab from one go to another. |
| reloading.stet | Remembers the tab's round, and finds the go that the page opens with. |
| clock.stet | Turns the station, and plays flights and replays. |
| painting.stet | Builds the scene, and paints it at every frame. |
| saving.stet | Saves each go, and keeps the twelve's stars and goes. |
| shelving.stet | Keeps the shared rounds. |
| workshop.stet | Keeps the draft. |
| results.stet | Gives the views their stars and ticks, which wait for a parcel to land. |

Most tests sit beside the file that they test. The page tests share the steps in **testing/**, and
rules/samples.tests has named throws and rounds. Each rule of the layout has one home: fitting.tests checks
that Throw fits, steadying.tests that the controls stay still, and layout.tests that nothing overlaps.

The page uses Stet's own look and widgets, except where they'd fight the game: tabs would take the arrow
keys, a data table would sort the contacts, zooming and gestures would move the picture, a spoke's opening
is typed rather than slid, and a verdict has to outlast a toast.
