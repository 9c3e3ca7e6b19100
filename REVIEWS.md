# Reviews

## 2027-01-09, at 237fe08

I played the built site in headless Chromium, with real mouse, touch and key events. Figures are
Ripples, Touches, Par and Beat, and each case begins with empty storage.

**Tried, and found right.** About 2,100 random moves, undos, jumps, removals, hints and reloads, on all
15 garden ponds, 9 wild and 3 nightly, agreed with a separate model on every ripple, figure, mark and
score. Hints then stilled each pond in par, and the slowest of 200 on Bottomless ponds took 36 ms. I also
tried 24 odd addresses, Back to a page kept in memory, two tabs on one pond, a 21st kept game, full
storage, held keys, and six sizes of window. I tried no other browser, real phone or screen reader.

### Bugs, worst first

**1. A double click on a pond in Ponds changes that pond's game.**

- Input: at 1280 by 800, on pond 15, wait, touch row 1, column 2 with a trough, and wait: 18, 1, 7, 3.
  Open pond 3. Open Ponds, and double-click the middle of Harvest Moon (150 ms between the clicks).
- Right: 18, 1, 7, 3. README.md says that a game that comes back is exactly the game that was left, that
  opening a pond isn't a change, and that a double click is one press.
- Seen: 20, 0, 7, 0, with the touch only remembered, and the same after a reload. It looks like a new
  game, and two waits then forget the touch for good. At 1366 by 650 it opens at beat 4 instead.
- On a touch screen of 390 by 760, a double tap on the middle of Nightly Pond opens it at beat 2 and not
  0, and one just above the middle of Deep opens a new pond at beat 9.

**2. After a reload, a win by a tap on the timeline has no chime, and the chime plays later.**

- Input: on a touch screen of 390 by 760, on pond 6, wait three times and touch row 3, column 3 with a
  trough: 2, 1, 1, 4. Reload, or open the address in a new tab. Before anything else, tap the timeline's
  right end with a finger: 0, 1, 1, 5. Wait 6 seconds, tap Next pond, and then tap Wait a beat.
- Right: the chime at the win, and only a wait's sound on pond 7. README.md says that a win that's
  reached on the timeline has its score and its chime.
- Seen: the win is silent, and its chime plays at the wait on pond 7, which isn't won. Winning with a
  mouse on the timeline, or with a tap on Wait a beat, chimes at the right time.

**3. Ctrl, Alt or Meta with Enter touches the water.** This one is small.

- Input: on pond 3, press Up, and then Ctrl and Enter.
- Right: still 8, 0, 2, 0. README.md says that combinations with Ctrl, Alt or Meta are left to the
  browser, as Ctrl with Space or Y is.
- Seen: 12, 1, 2, 1. Alt and Meta make a touch too.

### For the owner to decide

These look deliberate, or are outside what's promised, but each can cost a player something.

- **Remove touch can forget other touches, with no warning and no way back.** On pond 1, wait, and then
  touch row 2, column 2 with a crest, 3, 3 with a trough, 4, 4 with a crest and 2, 4 with a trough. Choose
  beat 1 and remove that touch. The last two go as well, since the pond would now be still at beat 3.
  README.md says so, but the ticket and the help say that later moves keep their beats.
- **A game that can't be kept says nothing.** With storage refusing writes, play goes on with no notice,
  so the player can't know that a reload will lose the game. A score that can't be saved gets a notice.
- **One damaged score hides them all.** With `progress` set to `{"fewest_touches":{"5":9,"6":null}}`,
  winning pond 1 leaves only pond 1's score. The old text is copied to `progress.unread`, which the page
  never offers back.
- **A damaged game that's still legal opens as if it were the player's own.** Moves that I wrote by hand
  under `game/4` opened on pond 4 with no notice. The text has no check, and doesn't name its pond.

## 2027-01-09, a second look, at 1aacb8d

The code is as it was for the review above, so its three bugs are still open. I played the released site
in headless Chromium, and looked where that review didn't. Figures and cases are as above.

**Tried, and found right.**

- The canvas itself: in 144 random positions on 18 ponds, half with reduced motion, each of 3,380 ripples
  was painted on the square and side, and in the color, that its label gives, and no others were.
- Hints away from the pond's own way: in 389 positions on 19 ponds, from which a separate solver made par
  with no wait over 8 beats, none said to go back.
- 1,500 random wild seeds each opened with the right par, the slowest in 90 ms. Beside 19 kept games of
  5,000 beats, a move takes 8 ms.
- Scores and the sound setting reach a tab that was frozen, or a page that Back wakes. Play goes on with
  storage blocked, and a score that had no room is saved at the next win once there is some.
- Back and Forward among ponds, two fingers on the timeline, Delete in a drag, double taps on a square,
  Hint and Next pond, presses on a dialog's backdrop, Caps Lock, and keys after the focus is lost.
- At 20 sizes of window, nothing covers a square or a button, and neither the pond nor the buttons shift.

I tried no other browser, real phone or screen reader. An emulated long press was only a tap, so what a
phone's own long press does to a square is untried.

### Bugs, worst first

**4. On a host that it shares, the game deletes another page's saves, and loses its own scores to it.**
This needs a neighbor that stores something as `progress`, or under a name that starts with `game/`.

- Input: serve the site at /games/moon/, and another page at /games/chess/ on the same host. Have that
  page set `progress` to `{"level":7}` in local storage, and `game/chess-1` to `game/chess-25` to any
  text. Open pond 1, wait twice, and touch row 3, column 3 with a trough. Then have the other page set
  `progress` to `{"level":8}`, and open Ponds.
- Right: the other page's saves are as it left them, and First Ring has best 1. They aren't this game's
  to change, and README.md says that the site works in any folder of its host.
- Seen: the first wait deletes 6 of the 25 saves for good. The win replaces the other page's `progress`
  with this game's scores, and moves the old text to `progress.unread`. Once the other page has saved
  again, Ponds has no scores, and no copy of them is left. None of this gets a notice.
- A neighbor with only 3 such saves loses one when 18 ponds have a kept game.

**5. On a touch screen of 390 by 760, the page scrolls.** This one is small.

- Input: at that size, with touch emulated, open pond 3 and swipe up from the line of advice.
- Right: nothing moves. The ticket says that at 390 by 760 everything fits without scrolling.
- Seen: the page is 763 pixels tall, and scrolls by 3, though no button is cut off. With a mouse it's 760.
  It's 3 too tall on touch screens of 360 by 640, 375 by 667, 412 by 780 and 768 by 1024 as well.

### For the owner to decide

- **Every kept game can be given up for a score that still isn't saved.** Keep games on ponds 3, 4 and 5,
  set `progress` to 40 scores and one `null`, fill the storage, and win pond 1. All three games are
  deleted, and the score isn't saved. The notice says only that changes couldn't be saved.
- **A hint can send back a player who's still on course for par,** as README.md warns, and as early as
  pond 2. Wait five times there and ask: "no way to par from here". Nine more waits and a crest on row 2,
  column 2 make par.
- **On a small phone held sideways, the pond and Wait a beat are never in view together.** At 640 by 360,
  they span 468 pixels, so watching a wait's result takes a scroll each time. At 667 by 375 it all fits.
- **With forced colors, as in a high contrast theme, most of the timeline is gone.** It has no ticks, thumb
  or track past the line's end, and played marks are hollow, which the help says means remembered.
- **A wild pond's kept game can be reached only by its address.** Wait a beat in a new Deep pond, and come
  back by the bare address. Pond 1 opens, and Deep in Ponds grows another, so only the browser's history
  leads back to that game.
- **A chime that's cut short by leaving the page finishes at Back.** Win pond 1, go to another page a second
  later, and come Back after ten more. The rest of the chime plays over pond 1 at beat 0, which isn't won.
