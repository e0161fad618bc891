# Reviews

## 2027-01-09, at 2bd1411

I read the rules, the state and the views, and played the page from `stet run` in Chromium, with a mouse,
keys and an emulated touch screen. No real phone or other browser was tried.

These behaved as they should: all twelve rounds, with the same contacts in both views; odd titles (emoji,
markup, control characters, "draft", one of the twelve's); damaged and re-encoded links; Back and Forward;
odd typed figures; keys after each change of focus; sharing again and reopening the old link; full storage;
and a go of 2,000 throws, which reloads in about a second. No proved rule failed on the page.

### Bugs, worst first

**1. On a touch screen, a typed figure is lost when you next tap something else in the picture.**

- Input: on a touch screen, Make a round, add a tree, and pick the soup. Tap Limit and type 9.5, without
  Enter. Tap the tree in the inside view.
- Right: Mina's limit is 9.5 m/s. README.md says "A typed figure counts at Enter, or on leaving its field",
  and it does with a mouse, or if the tree is tapped in the list.
- Seen: the tree is picked, and the limit is still 12.0 m/s, also after a reload. Nothing says so. Tapping
  another neighbor does the same. A page test shows it too, with `open_draft(has_touch: true)` and
  `finger_down`.

**2. Of two links that are opened at the same moment, one is lost.**

- Input: open two different rounds' links in two new tabs of one browser at once, as opening a folder of
  bookmarks would. I opened them as background tabs, through Chromium's debugging protocol.
- Right: both rounds are in the list, and each tab is in its own. README.md says that opening a link adds
  its round and chooses it, and that opening a round never changes another's stars or go.
- Seen: only one round is in the list. The other tab shows round 1, "Next door", with no message, and its
  link has left the address bar, so a reload doesn't bring it back. That happened in 14 of 16 tries. Of
  five links, two to four were lost. With 50 ms between the two tabs it happened in 2 of 5 tries, and with
  100 ms or more in none of 20. A round that was already in the list stayed.

**3. On a phone of 390 by 800, Throw is still nearly half off the screen when a friend opens a link.**

- Input: the ticket's case 7, on a touch screen. Share the first draft as "Zoë's picnic & pie #2", and open
  the link at 390 by 800. In a page test, that's `open_at("/", has_touch: true)` and `resize(390, 800)`.
- Right: "all of Throw is on the screen without scrolling", as TICKET.md says of phones.
- Seen: Throw runs from 773 to 821 pixels down, so its label is cut through. It's the same for the title
  "My round". With three lunches it starts at 818, wholly off the screen. Without a touch screen, case 7
  passes.

**4. A parcel that's exactly at her limit can be refused as too fast.** This is rare.

- Input: in a new draft, put Mina at 15° right, on a 3.1 m tower, with a limit of 8.2 m/s. Try it, straight
  up at 10.0 m/s.
- Right: she catches it at 0.56 s. It's then within her reach, and its speed relative to her is
  √(3.36² + 7.48²), which is exactly 8.2 m/s. README.md has her catch one that's "no faster than her
  limit", and also says that a speed "that's over a limit never reads as equal to it".
- Seen: "Too fast! It passed Mina at 8.2 m/s, and Mina's limit is 8.2 m/s." It hits the floor at 1.72 s.

### For the owner to decide

I saw each of these. They may be wanted, but each can cost a player something.

- **A forgotten tab can undo deliveries.** Open round 12 in two tabs, deliver three lunches in one, miss
  once in the other, and reload the first. All four lunches are on order again. README.md gives this limit,
  but the page gives no warning.
- **A double click on Remove in the draft removes two things,** and there's no undo. With two lunches, a
  tree and a spoke, and the second lunch picked, both that lunch and the tree went.
- **Passing through "You" in the Owner list resets a neighbor.** With Mina on a tower at 45° right and a
  limit of 9.5 m/s, the Up and then the Down key leave her on the floor at 170° right, at 12.0 m/s.
- **Sharing again drops the earlier version's stars for good.** Its link brings it back with none. If the
  clipboard refuses, the message doesn't say that anything was replaced.
- **That can drop a friend's round too,** if it's identical to the one that you last shared. Finish a
  friend's unchanged "My round", share your own unchanged draft, change the limit and share again. The
  friend's round and your three stars in it are gone.

## 2027-01-09, a second review, at 19d4e7b

The code is the same as above, so those four bugs and five questions still stand. This time I played the
build from `stet release`, in Chromium, with a mouse, keys and an emulated touch screen. No real phone or
other browser was tried.

These behaved as they should:

- 2,712 throws in 339 random homemade rounds, against a model that I wrote for this. Both views had its
  contacts, speeds and times. No proved rule failed on the page.
- Stars, goes and shared rounds that were saved by the two releases before this one. A tab that's still on
  the last release spoils nothing, and says that it can't save.
- A tab that comes back from the back-forward cache, or from being frozen, after another has saved.
- Storage that's blocked outright, copying a link over plain HTTP, and a list of 500 shared rounds.
- Links with a query, a text fragment or deeply nested JSON, and a title that's typed by an input method.
- A drag that ends outside the picture, a held Enter, a double tap on Next round, and about 1,100 random
  clicks, drags, keys and reloads.

### Bug

**5. Once you've scrolled down to the contacts, the controls jump from under your finger.** The next tap
can then wreck the aim, or spend a throw. On a phone, the contacts can't be read without scrolling.

- Input: on a touch screen of 390 by 800, with nothing saved, throw round 1's soup as it's first aimed, at
  42° left and 8.4 m/s. Swipe to the foot of the page, to read "Hit the floor". Tap Angle's + twice in the
  same spot, half a second apart.
- Right: 40° left and 8.4 m/s, which is what you get if the page is scrolled only 100 pixels. README.md
  says that "the controls for a throw stay still during a round".
- Seen: at the first tap, everything moves 62 pixels down the screen. The second lands in the inside view,
  and the aim becomes 90° left and 7.1 m/s. Two taps on Speed's + give 41° left and 8.5 m/s, since the
  second lands on Angle's. After a flight with four contacts, the jump is 146 pixels.
- It can cost a throw. At 667 by 375, throw round 12's salad at 79° left and 9.1 m/s, and swipe down to its
  four contacts. Tap Replay, and then the same spot to pause. The page has moved 109 pixels, so that tap
  presses Throw. The go has "2 throws so far", also after a reload, and they count toward its stars.
- The page also jumps at 412 by 915 and at 768 by 1024. With a mouse at 1366 by 650, it moves 22 pixels
  after round 1's miss, and the second click on Speed's + does nothing.

### For the owner to decide

- **A decimal comma gives the largest figure, with no message.** In an English Chromium, typing 9,5 as a
  Limit and pressing Enter sets 16.0 m/s, and 0,8 as a Crown radius sets 2.0 m. The browser drops the comma.
- **On a phone that's 320 pixels wide, two or more shared rounds are hard to tell apart.** A title gets 34
  pixels, so "Zoë's picnic & pie #2" reads "Zo…". The ticket allows shortening, but doesn't say how far.
- **T doesn't throw with a Russian keyboard layout,** where that key types "е". I sent that key through
  Chromium's debugging protocol. The Throw button still works.
