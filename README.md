# Catch on the Ring

Throw lunches to your neighbors inside a spinning space station. Every throw is shown twice, on one
clock: from inside, where it swerves and loops, and from outside, where it's a straight line. Twelve
rounds take you past trees, spokes and the hub, and the last four ask for a loop back to your own hands.

Pick a lunch, drag in the inside view or use the sliders, and press **Throw**. The arrow keys aim and
T throws. The replay bar skips, replays, scrubs and slows a flight. After each miss the
dotted preview reaches further, and after three there's a hint. Stars and half-done rounds are
kept in your browser. You can also make a round of your own, and send it to a friend as a link.

    stet run --watch    # serves it at http://127.0.0.1:8080
    stet prove          # proves the claims
    stet test           # runs the tests, and needs Chromium
    stet release        # writes the site to site/dist

It's written in Stet, and needs Node 22.15 or later to build. Stet's pages are experimental, and this
one has been tried only in Chromium.

## How a go lasts

A lunch is delivered once in each go at a round, and each round keeps its unfinished go in the browser.

- Choosing the round that you're in changes nothing. Coming back from another round, or reloading, carries
  on with the same deliveries, count of throws, gray trails, length of preview and hint. The aim is that of
  the go's latest throw, which can be replayed. So is the lunch in hand, unless that throw delivered it.
- A throw counts once it leaves your hands. If you leave or reload while it's in the air, it has landed,
  with any delivery and stars that it earns.
- A finished go ends when you leave it, reload or press **Play it again**. That round then starts afresh.
- **Start over** drops this round's unfinished go, and no other. It asks first if a lunch has been
  delivered. It's disabled before the first throw and while a parcel is in the air, and once the round is
  done, **Play it again** takes its place.
- A reload opens the round that the tab was in, shared or not, if its go has a throw and is unfinished.
  Otherwise it opens the first of the twelve that has no stars, or else round 1, and so does a new tab.
- **Two tabs don't follow each other's throws.** Where both play one round, the go that changed last is
  kept, and the other tab's throws in it are lost. Neither loses stars, or a go at another round.
- A saved go that can't be read starts afresh, and costs no stars. If the browser won't save, the page says
  so, and the goes last until you reload.

## Making and sharing a round

**Make a round** opens your one draft, which the browser keeps. Pick a thing from the list or in the inside
view, and drag it or set its figures. Places are in whole degrees, and other figures in tenths.

- The title has 1 to 40 characters. They're counted as Unicode code points, and spaces count.
- There are one to four lunches, each with a dish and a different owner. A neighbor has a limit of 2.0 to
  16.0 m/s, and stands on the floor or on a tower 2.0 to 6.0 m high. Nobody skates, not even Juno. Your own
  lunch has your usual place and limit, and a heat lamp 2.0 to 10.0 m up.
- There are up to six trees and spokes. A crown's middle is 1.0 to 4.0 m up, and its radius is 0.5 to 2.0 m.
  A spoke's opening is at least 2.0 m long, between 0.4 and 11.0 m up, so one end pushes the other along.
- A typed figure counts at Enter, or on leaving its field in any way, even by leaving the page. It goes to
  the thing that it was typed for, and one that's out of range becomes the nearest that's allowed.
- Dragging moves a thing round the ring, and raises or lowers a lamp, a crown or a tower.
- Everyone's hands are at least 3 m from anyone else's, and 0.75 m from any tree, spoke or tower. The lamp
  is more than 6 m from yours. While things clash, or the title won't do, the page says so, and the draft
  can't be tried or shared. Obstacles may overlap each other and the lamp.
- **Try it** starts a new go, with the whole flight previewed, and no hints or stars. That go isn't kept.
  The draft remembers the latest throw that delivered each lunch, even if its dish or owner changes. A
  lunch is ticked exactly when that throw would deliver it in the draft as it now stands.
- **Share** needs every lunch ticked. It shows and copies a link that holds the round and those throws,
  and adds the round to your shared rounds. Later changes to the draft don't affect the link.
- A tab that's making or trying the draft reloads to the draft. If another tab changes the draft while
  you're trying it, you go back to it.

**Sharing again** replaces the version that you last shared, without asking, if the draft has exactly that
version's title and that version is among your shared rounds, unplayed. Otherwise the round is just added,
and the earlier version keeps its place, stars and go. Either way, the new one is then the version
last shared.

- A version is unplayed if it has no stars and no throw in an unfinished go, whichever tab played it. A go
  that was started over has none.
- A version that's replaced leaves the list, and any tab that's in it goes to the twelve. The new one takes
  its place in the order, and starts afresh. If it's already in the list, it stays where it is, with its
  own go, stars and hints. The message then says that it replaces your earlier version.
- Sharing an unchanged draft again leaves the list as it is.
- The browser remembers the one version that was last shared, through reloads and between tabs. Only Share
  changes which that is, so if you remove it and then open its link, it can still be replaced. Rounds that
  were shared before the page kept track don't count.
- Opening a link replaces nothing, and a link to an earlier version still opens that version.

**Opening a link** adds its round to the shared rounds that the browser keeps, and chooses it. The link
then leaves the address bar, so a reload doesn't open it again.

- A shared round plays by all the usual rules, with its own go and best stars, and hints from the maker's
  throws. Its stars don't count toward the 36, and it never shows the ending. Once it's done, the main
  button leads to the first of the twelve that has no stars, or else round 1.
- Two shared rounds are the same if their titles, lunches, trees and spokes are, in the same order. The
  maker's throws don't count. Opening or sharing one again keeps its go, stars and hints.
- Links that are opened at the same moment are each listed once, in any order, with each tab in its own.
- **Remove** asks first, and drops that round with its go and stars. Any tab that's in it goes to the twelve.
- A link that's damaged, breaks a rule above, or has a throw that doesn't deliver, gets a message and
  changes nothing.
- The shared rounds stay in one row with **Make a round**, which scrolls sideways if there are many. A
  title is shortened there if need be, so that its round fits with its **Remove**.

## The rules it keeps

Each rule below says which part of it is proved. All of the proofs share three limits:

- **They don't cover the screen or the controls.** What's drawn and written, and what a button, key or
  field does, is only tested.
- **They don't cover saving, or a second tab.** Saving is only tested. A link can be opened at any moment.
  Every other save follows a press, and relies on a person pressing in one tab at a time: of two presses in
  two tabs within a few milliseconds, one's change can be lost. So can throws and deliveries, if two tabs
  play the same round.
- **They take the physics as given:** the formulas for positions, distances and speeds, the obstacles'
  shapes, and figures such as the 1.4 m and the twenty seconds. They look at a flight every hundredth of a
  second, in the computer's arithmetic, where a speed that's exactly at a limit can come out just over it.

The physics is tested against a separate model, which works from inside the station with centrifugal and
Coriolis forces, and has its own shapes and figures. The two have to list the same contacts, to the
hundredth of a second. That's tried for all 27,331 aims with each lunch of the twelve rounds, and for a
sample of throws in generated homemade rounds.

**A neighbor catches a parcel only if it comes within reach slowly enough relative to her.**

- Proved: a flight ends in a catch only if the parcel is then within 1.4 m of her hands, no faster than
  her limit, and has been through its heat lamp, if it has one. It never flies on past a moment when she
  could have caught it, or when it's touching the floor, the hub or one of the round's obstacles. It ends
  in a crash only when it's touching one of those, and adrift only after twenty seconds.
- Proved: that holds whether she's skating or standing. Once she has stopped, she stays in one place, and
  a parcel's speed relative to her is just what it is for someone who stands.
- Only tested: when and where Juno stops, that nobody is ever in an obstacle, which obstacle a crash
  names, and that each picture shows the people, the circle of reach, the heat lamp and the obstacles
  where a parcel meets them. Tests read back pixels in every round.

**Each lunch can be delivered only once.**

- Proved: in one go at a round, no lunch is caught twice, and a delivered lunch stays delivered. Each
  throw is judged by its own aim and order, among that round's people and obstacles. A throw is refused
  exactly when that lunch is delivered, there's no such lunch, or a parcel is in the air.
- Proved: when you come back to a round, its go has just the throws and deliveries that you left, and a
  parcel that was in the air has landed. If that finished the go, a new one starts. Keeping one round's
  go changes no other's.
- Proved: a round earns stars exactly when all of its lunches are delivered, and as many as the limits
  below say. Recording them keeps the better result, and changes no other round's.
- Only tested: that the page's buttons, keys and replays use these rules as they should, and that the
  stars and the goes are saved and read back. Two tabs throw, change rounds, start over and reload at
  random, and have to agree with a plain account of the goes. After every event, page tests also check
  that the views have the latest throw, and that the lunch in hand is still to be delivered.

**Both views show the same flight and the same ordered list of contacts.** A flight is worked out once,
with no view in mind, and one function draws both pictures from that record.

- Proved: a flight's list has each pass once, the lunch's warming if there was one, and nothing else but
  its one ending, which is last. It's in order of time, and each pass gives the true reason why it wasn't
  a catch.
- Proved: the speed for "Too fast" is the slowest of that pass, once the lunch is warm. Before it's
  rounded for the screen, it's over her limit. That relies on nobody being in a round twice, which is
  tested for the twelve, and checked whenever a homemade round is changed or read.
- Proved: at any moment of a flight or a replay, the list has just the contacts so far, and at the end it
  has all of them.
- Proved: in either view, the marks are those same contacts, numbered in order from 1, each where the
  parcel then was.
- Checked whenever the marks are placed: each number is wholly inside its picture, and covers no other
  number and no contact's place. If they don't fit, they shrink until they do.
- Only tested: that they needn't shrink. That's tried for every throw in the twelve, at three sizes of
  picture, and for slow throws in random homemade rounds, in pictures down to 146 pixels wide. The most
  contacts that a search has found in one flight is twelve.
- Only tested: that both lists put the contacts into the right words and round their speeds up, and that
  both pictures paint the trail and the marks. Tests read the digits back from both on sixteen sizes of
  screen, and check that each is at least eight CSS pixels high and has a stem to its place. They read a
  flight's ten numbers on three of those screens. They need the system's font to be DejaVu Sans: with
  Liberation Sans they take a 3 for a 0, and fail.

**Every round that can be shared, or opened from a link, can be finished.**

- Proved: a lunch is ticked exactly when its remembered throw is caught in the draft as it stands. A throw
  replaces the remembered one exactly when it delivers that lunch.
- Proved: a draft is free of faults exactly when its title has 1 to 40 characters, and hands, fixtures and
  the lamp keep their distances, give or take a nanometer for rounding.
- Proved: a link is written, read or added to the shared rounds only for a draft with no faults and every
  lunch ticked. Each of the maker's throws delivers its lunch in the friend's round, and making them in
  turn finishes it. That a hint describes such a throw, by its angle and a range of speeds, is only tested.
- Checked whenever a draft or a link is read: each figure's range, and the counts of lunches and things.
- Only tested: that the buttons are enabled when they should be, which clash the page names, and that a
  damaged link is refused. A link has a checksum, and tests cut one short, and change or drop a letter, at
  every position.

**My friend gets exactly the round that I made.**

- Proved: a link's text reads back as the very draft that it was written from. That round has the same
  title, lunches, people, lamp and obstacles as the one that its maker tried.
- Only tested: that the same throw then has the same list of contacts, that figures and drags go into the
  draft and come out in meters as they should, and that the link survives the clipboard and the address bar.
  Thirteen ways of leaving a field, by finger, mouse or key, have to give the same draft as Enter does.

**After Share, the round that I've just shared is in my list exactly once.**

- Proved: it's listed once, and is remembered as the version last shared. It starts afresh, unless it was
  already there. Adding, playing or removing a shared round doesn't change which version is remembered.
- Proved: the earlier version leaves exactly when it's in the list, differs from the new one, has the
  same title, and has no stars and no saved throw. A round that's new to the list takes its place, or else
  goes last. Every other round keeps its order, go, stars and hints.
- Only tested: that the button uses this rule, which message it shows, and that the version last shared is
  remembered through reloads and between tabs. Sharing, opening, playing and removing in any order, with a
  save after each, have to agree with a plain list.

**A link that I've sent still opens the version that it was made from.**

- Proved: a link reads back as its draft from its own text alone, as above, whatever has been shared since.
- Only tested: that the page opens the link of a version that has been replaced, for its maker and for a
  friend, who then have both versions.

**Making, sharing, opening, playing or removing a round never changes another round's stars or go.**

- Proved: the code that records the twelve's stars and goes is never given a homemade round, even one with
  the same title. That no other code changes them is only tested.
- Proved: sharing or adding a round leaves every shared round that has stars or a saved throw just as it was.
- Proved: adding, playing or removing a shared round changes no other. Adding one that's there changes
  nothing, its stars are the best that it has earned, and its go comes back as it was left.
- Only tested: that the page uses these rules as it should, and that the shared rounds are saved and read
  back. Two tabs make, open, play and remove rounds that have the twelve's titles, at random, and have to
  agree with the plain account.

**A round that I've opened stays in my list until I remove it, or replace it unplayed by sharing again.**

- Proved: adding or playing a round drops none, removing one drops no other, and Share drops only an
  unplayed version, as above.
- Only tested: that it's saved, even if other tabs save at that moment. Tabs that haven't heard of each
  other's saves open links while another throws, wins, starts over, removes or shares, and lose nothing.

**The controls for a throw stay still on the screen during a round, unless I scroll.**

- Only tested: that the lunches, the inside view, the dials, Throw and the replay bar don't move as round 12
  is played from the foot of the page. That's tried on sixteen sizes of screen, with a touch screen and
  without, and on a phone while another tab adds and removes shared rounds.

It's also tested that every lunch can be delivered, by playing the whole game, that a verdict says how
near a miss came, that each miss lengthens the preview, and that a catch throws confetti. On sixteen sizes
of screen, tests check that both views and Throw fit on it together once you've scrolled to them, that no
parts overlap, and that the chosen shared round and its Remove stay beside Make a round. Those tests don't
use a touch screen, where the controls are larger. At 390 by 800, with a touch screen and without, tests
check that both views and Throw are in sight as a round opens, with the controls at full size. They try the
twelve, and one to four lunches under the widest titles.

**With the sound off, no note plays.** It's proved that the game's sound player is asked for notes only
while the sound is on. Nothing checks that all sound goes through that player. Tests listen for the notes of
a throw and a catch, through a stand-in for it. None hears the other contacts' notes, or the browser's own
output.

## Its other rules

- Parcels don't bounce, so that they stay straight. The floor, the hub, a tree, a spoke or a tower ends
  a flight, and so do twenty seconds adrift. Residents don't block a parcel.
- A contact is an ending, a pass within someone's reach, or the warming of a lunch.
- A pass is listed when the parcel comes within anyone's reach, and that includes yours, in every round.
  Leaving your hands isn't a pass. Nor is the approach that ends in a catch, or coming within reach at
  the very moment that the flight ends.
- A lunch is warmed once, so only its first pass through its heat lamp is listed. The lamp does nothing
  to anyone else's lunch, and isn't drawn for it.
- Each lunch has one owner, and nobody else will catch it.
- A flight is judged every hundredth of a second.
- "Relative to her" is the speed that she sees, as the station and her skateboard carry and turn her.
  Speeds are shown rounded up, so one that's over a limit by more than rounding never reads as equal to it.
- Juno stops 14 seconds after the throw, about 2.6 m short of the spoke. From 14.00 s on she stands
  there, and a parcel's speed relative to her is as for anyone who stands.
- Your own lunch has to pass through a heat lamp, so a little toss doesn't count as a loop.
- Three stars take at most three throws a lunch, and two take at most six. Every round is open from the
  start. Only a round's best stars are kept, and they never go down.
- The preview starts as a sixth of the flight, or 0.8 s if that's more, and five misses show all of it.
- Once all twelve rounds have stars, finishing any of them shows the ending.
- Nothing that grows or shrinks during a round is above a control, so on a phone the verdict comes after
  the replay bar. Contacts that are cleared leave a blank until you scroll up or change rounds.
- On an upright phone, the two views share one list of contacts. Both still number them. Where contacts
  happen close together, their numbers stand in a row, or swing to the side. If that leaves one without
  room, they're all packed closely, each as near to its contact as it can be.
- On a phone that's up to 480 pixels wide and at least 750 high, a round opens with both views and Throw
  on the screen. The inside view shrinks as far as that takes, down to 146 pixels, and the page goes back to
  the top if that view had been scrolled out of sight. On an upright phone, a title gets four lines at most.
- The numbers don't shrink with a small picture, so their digits stay at least eight CSS pixels high.
  They give way only in a picture under 120 pixels wide, where four of them wouldn't fit, or if a
  flight's numbers can't all be packed in, which no test has seen in one of 146 pixels or more.
- With reduced motion, the station turns only during a flight, and there's no confetti.

## Known limits

- Rounding may refuse a speed that's exactly at her limit. The verdict is then "Too fast!", with the same
  figure for the speed and the limit.
- A decimal comma works only where the browser's language uses one. Elsewhere the browser may drop it, so
  that 9,5 is read as 95, and becomes the largest figure that's allowed.

## The code

- site/src/rules/ has the physics, the rounds and the claims, with no vars or views. Start with line.stet,
  flight.stet, shift.stet and goes.stet. listing.stet says what a list of contacts has to hold, and
  model.tests is the separate model. For homemade rounds, read design.stet, draft.stet, challenge.stet and
  shelf.stet. A link holds a `Draft` as JSON, so links that have been sent depend on that type's shape.
- site/src/drawing/ paints a `Scene` on a 2D canvas, from either viewpoint.
- site/src/game.stet has the state of play, workshop.stet has the draft, and shelving.stet saves the shared
  rounds. The files beside them have the views, words, keys and sounds.

The page uses Stet's look, icons, dialog, shortcuts and tooltips, and a toast for a link that's refused.
It leaves out tabs, since their arrow keys would leave a round where here they aim; extra/data_table,
since the contacts are a short list that mustn't be sorted; extra/zoomable and extra/gestures, since
dragging aims or moves one thing, and never the picture; and widgets/range_slider, since a spoke's opening
is typed, and has a least length. A verdict isn't a toast, since it has to stay while the next throw is
lined up.
