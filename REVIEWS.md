# Reviews

## 2027-01-09, at 237fe08

I played the built site in headless Chromium, with real mouse, touch and key events. Figures are
Ripples, Touches, Par and Beat, and each case begins with empty storage.

**Tried, and found right.** About 2,100 random moves, undos, jumps, removals, hints and reloads, on all
15 garden ponds, 9 wild and 3 nightly, agreed with a separate model on every ripple, figure, mark and
score. Hints then stilled each pond in par, and the slowest of 200 on Bottomless ponds took 36 ms. I also
tried 24 odd addresses, Back to a page kept in memory, two tabs on one pond, a 21st kept game, full
storage, held keys, and six sizes of window. I tried no other browser, real phone or screen reader.

### Bugs, worst first

**1. A double click on a pond in Ponds changes that pond's game.**

- Input: at 1280 by 800, on pond 15, wait, touch row 1, column 2 with a trough, and wait: 18, 1, 7, 3.
  Open pond 3. Open Ponds, and double-click the middle of Harvest Moon (150 ms between the clicks).
- Right: 18, 1, 7, 3. README.md says that a game that comes back is exactly the game that was left, that
  opening a pond isn't a change, and that a double click is one press.
- Seen: 20, 0, 7, 0, with the touch only remembered, and the same after a reload. It looks like a new
  game, and two waits then forget the touch for good. At 1366 by 650 it opens at beat 4 instead.
- On a touch screen of 390 by 760, a double tap on the middle of Nightly Pond opens it at beat 2 and not
  0, and one just above the middle of Deep opens a new pond at beat 9.

**2. After a reload, a win by a tap on the timeline has no chime, and the chime plays later.**

- Input: on a touch screen of 390 by 760, on pond 6, wait three times and touch row 3, column 3 with a
  trough: 2, 1, 1, 4. Reload, or open the address in a new tab. Before anything else, tap the timeline's
  right end with a finger: 0, 1, 1, 5. Wait 6 seconds, tap Next pond, and then tap Wait a beat.
- Right: the chime at the win, and only a wait's sound on pond 7. README.md says that a win that's
  reached on the timeline has its score and its chime.
- Seen: the win is silent, and its chime plays at the wait on pond 7, which isn't won. Winning with a
  mouse on the timeline, or with a tap on Wait a beat, chimes at the right time.

**3. Ctrl, Alt or Meta with Enter touches the water.** This one is small.

- Input: on pond 3, press Up, and then Ctrl and Enter.
- Right: still 8, 0, 2, 0. README.md says that combinations with Ctrl, Alt or Meta are left to the
  browser, as Ctrl with Space or Y is.
- Seen: 12, 1, 2, 1. Alt and Meta make a touch too.

### For the owner to decide

These look deliberate, or are outside what's promised, but each can cost a player something.

- **Remove touch can forget other touches, with no warning and no way back.** On pond 1, wait, and then
  touch row 2, column 2 with a crest, 3, 3 with a trough, 4, 4 with a crest and 2, 4 with a trough. Choose
  beat 1 and remove that touch. The last two go as well, since the pond would now be still at beat 3.
  README.md says so, but the ticket and the help say that later moves keep their beats.
- **A game that can't be kept says nothing.** With storage refusing writes, play goes on with no notice,
  so the player can't know that a reload will lose the game. A score that can't be saved gets a notice.
- **One damaged score hides them all.** With `progress` set to `{"fewest_touches":{"5":9,"6":null}}`,
  winning pond 1 leaves only pond 1's score. The old text is copied to `progress.unread`, which the page
  never offers back.
- **A damaged game that's still legal opens as if it were the player's own.** Moves that I wrote by hand
  under `game/4` opened on pond 4 with no notice. The text has no check, and doesn't name its pond.
