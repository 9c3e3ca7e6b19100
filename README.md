# Mend the Moon's Reflection

This is a quiet puzzle in a web page. The moon lies in pieces on a garden pond. Touch the water at the
right places and moments to cancel its ripples, and the reflection gathers until it's whole.

Fifteen garden ponds teach the game. There's also a nightly pond for each date, and wild ponds of three
depths grow from a seed. Your best scores and your games under way are kept in the browser.

## Try it

You need Stet, and Node 22.15 or later. Run this in the project's folder:

    stet run --watch

1. Open <http://127.0.0.1:8080/?pond=1>. Four gold crests are heading for the middle of the pond.
2. Press **Wait a beat** twice. They meet in a ring.
3. **Trough** is already chosen, so click the middle square, at row 3, column 3.

The pond is still, and the page says, "The moon is whole, in 1 touch. It can’t be done in fewer."

## How to play

Gold ripples are crests, and hollow blue ones are troughs. Wait until some meet on one square, and touch
that square with the opposite wave. A ripple that's drawn as an arrowhead, trailing green, is bound for
the reeds, and needs no touch. Your score is the number of touches, so waiting, Undo and hints are free.
Par is the fewest touches that will do.

| To | Click or tap | Keys |
|-|-|-|
| Touch the water | A square | Arrows, then Enter |
| Send the other wave once | Right click, or Shift and click | Shift and Enter |
| Choose the wave | Crest or Trough | X |
| Wait a beat | Wait a beat | Space |
| Undo, redo, start over, get a hint, go on | Their buttons | Z, Y, R, H, N |
| Choose a beat | The timeline, or drag along it | Tab to it, then Left or Down to go back, Right or Up to go forward, Home or End |
| Go to the touch before or after | Its mark on the timeline | Tab to it, then Page Down or Page Up |
| Take a touch out | Its mark, then Remove touch | On its mark, Delete or Backspace |

## What is proved and what is only tested

The ripples, winning, par, taking moves back and the form of a kept game are proved, for every pond and
every move. Each rule below that's marked **Proved** has a proof, and **all the others are only tested.**
That includes the page itself, which takes your presses, applies the rules and shows the result. The
proofs don't rule out a crash, or a search that never ends.

Stet's pages are experimental, and this one has been tried only in Chromium. Phones and high contrast
themes were emulated, and no screen reader has been tried. Scripts listen for sounds and count their
notes, but nothing checks how they sound.

## The rules

### Ripples

- A touch meets the ripples where they're shown, and then a beat passes. Touching anything but water
  does nothing.
- **Proved:** A touch adds 1 or -1 to the four directions of its square, and changes nothing else.
  Ripples that share a square and a direction are one ripple, with a whole-number height, and it's gone
  at 0.
- **Proved:** In a beat, a ripple with water ahead moves one square. One that meets a stone or the bank
  turns round on its square, and one that meets reeds is gone. Its height is unchanged, whatever it
  passes. No ripple appears from nowhere, or leaves the water.
- The ripples that are shown as bound for the reeds are the ones that waiting takes there.

The proofs take a pond's squares and the four directions as given. Reading a pond from its drawing, and
which way each direction points, are only tested.

### Winning, par and scores

- **Proved:** A game is won exactly when no ripple is left. Until then, the number that says how broken
  to draw the moon stays at a quarter or more, where 0 is whole.
- The moon is painted in pieces while there's a ripple, and as one disc soon after the last.
- **Proved:** No game is won in fewer touches than par, however long you wait. The verdict ends "It can’t
  be done in fewer" just when the game took par.
- **Proved:** A win sets the pond's best score to the lower of the old one and the touches used. A game
  that isn't won sets no score, and no other pond's score is added or changed.

Each pond is checked whenever it's built: it starts with ripples, its own touches still it, and no win
could use fewer. It's proved that no pond skips those checks, but the loop that plays the touches is only
tested. The compiler builds the garden's ponds.

### Undo and Redo

Undo, Start over and a hint's Go back remember the moves that they take back. A game's *line* is its
moves played, and then those remembered. Redo makes the next remembered move just as if by hand.

- **Proved:** The water, the touches and the beat depend only on the pond and the moves played, however
  you got there and whatever is remembered. So nothing else advances time, and going back restores the
  earlier water exactly.
- **Proved:** The next remembered move is never refused, and keeps the rest. Any other move forgets them
  all, unless it's refused, when it changes nothing.

### The timeline

Going back on the timeline is undoing, and going forward is redoing. Past the line's end, it's waiting.

- **Proved:** The timeline runs from beat 0 to 12 beats after the line's last touch (to beat 12 if it has
  none), or to the line's end if that's later. But it stops where the pond would be still.
- **Proved:** Going to a beat gets there, unless the pond is still first. It loses and changes no move of
  the line, and adds only the waits that it takes to get there.
- **Proved:** Each touch of the line has a mark, with its beat and its wave, and nothing else has one.
- Choosing another beat is immediate and silent. But a win that's reached that way has its score and its
  chime, even in the middle of a drag.
- Choosing the present beat changes nothing, and nor does R at beat 0.
- The timeline is marked as a slider, and the pointer never gives it the focus.
- It keeps up with a line of 5,000 beats. On a desktop machine a jump takes about 30 ms, even if every
  beat is a touch, and removing the first touch takes about 100 ms. Marks of one wave that would share a
  pixel are drawn once.

### Remove touch

- **Proved:** A touch is removed just when it's the next remembered move, and a wait takes its place.
  The beat, the water, the moves played and the best scores stay the same, even if the new line ends in
  a win.
- **Proved:** Every other move keeps its beat, square and wave, and none is lost unless the pond would be
  still before it. In that case the line ends there, since no move can be made on a still pond.
- The button is enabled just when there's a touch to remove, and its keys work wherever the other
  shortcuts do. It's silent, and a hint stays.
- Undo and Redo don't bring the touch back, and making it again counts as a different move.

### Hints

- **Proved:** A hint says only to wait just when waiting would win, and waiting then wins within twice as
  many beats as the pond is wide. When it's given, a hint never asks for a touch in the past, or to go
  back to a later beat.
- The line of advice says "You need only wait" at those same times.
- Following the hints stills any pond in par, after any play. But if you're over par and need only wait,
  they let you finish.
- A hint's search waits at most 8 beats for a touch, so it may say to go back where a longer wait would
  still make par. Remembered moves make no difference to it.
- Choosing another beat clears a hint that you asked for.

### Ponds and their addresses

- **Proved:** Each pond has a name of its own, such as `3` or `deep-4127`, for its address and its score.
  A name always leads back to the same garden number, date, or depth and seed.
- An address always means the same pond, since people share addresses and save scores under them. So a
  different generator, or a changed garden pond, needs new addresses. place.tests pins every garden
  pond, 124 wild ones and 85 nightly ones.
- Every seed grows a pond, with the par that its depth promises.
- The nightly pond follows your own date, and a game in progress carries on past midnight.
- An address that names no pond opens your next one, with a notice that's marked as an alert. The notice
  stays until the beat or the pond changes. A bare or empty address gets none.
- Choosing the open pond in Ponds only closes the dialog, unless it's won, when it starts afresh with an
  empty line.

### Kept games

A game is *under way* if it isn't won and its line isn't empty. So a won game is under way again once you
go back.

- A game is kept after every change, including Remove touch, for as long as it's under way. Opening its
  pond by any route carries on with it. Only the 20 that were changed last are kept.
- **Proved:** Keeping a game saves only that game, and only if it's under way. It reads back exactly,
  with its whole line, its present beat and the same water at every beat.
- **Proved:** A damaged game never opens as won, or with a move that the rules refuse. But damage that
  leaves other legal moves goes unnoticed, and the pond opens with those.
- If a game can't be read, or the rules refuse any move of its line, the pond opens at beat 0 with an
  empty line.
- **Proved:** The code that chooses a pond and opens it saves and deletes nothing, even when it starts
  the pond afresh. So opening a game never earns a score.
- Tabs never disturb each other's play. On the same pond, the latest change is the one that's kept.
- If storage is full, play goes on. A game that couldn't be kept opens at beat 0, and not at some earlier
  beat. If a score has no room to be saved, the oldest games are given up until it has.

### Clicks and keys

- In play, a double click or a held key is one press, except that Wait, Undo, Redo and the timeline's
  keys count each.
- A double click or tap that closes a dialog is one press too, whatever the dialog had covered. For half
  a second, a press does nothing if it's within 10 pixels of that click, or 50 for a finger or a pen. A
  press anywhere else counts, and so does a key.
- A key that types a letter of a non-Latin alphabet counts as the letter in its position on a US
  keyboard. So does one that types such an alphabet's own vowel or tone sign, as in Thai. Any other key
  goes by what it types. Eleven layouts are tested.
- Combinations with Ctrl, Alt or Meta are left to the browser.

### Sound

- Each move has a sound. A sound plays when it's made, or not at all. If the browser allows none until a
  finger lifts, it plays then, and only the latest does if that finger made several. One that can't start
  within a second of that is dropped.
- The rest of a sound is dropped if it's cut short, as when the page is left or frozen, or a call comes.
- With sound off, the page is silent. Turning it off, in any tab, ends every note within a tenth of a
  second, even one that hasn't begun, and turning it on again brings none of them back.

### The picture

- With forced colors, as in a high contrast theme, the timeline, the buttons and their drawings take the
  theme's colors, and the chosen wave has its highlight. The pond keeps its own colors.
- The picture comes back after the browser's graphics restart.

## Putting it on a host

`stet release` writes the site to site/dist, and it works in any folder of its host. All the pages of a
host share one local storage. The game takes these names there, and **no other page may use them:**

| Name | What it holds |
|-|-|
| `progress` | The best scores |
| `is_sound_on` | The sound setting |
| `progress.unread`, `is_sound_on.unread` | A copy of one that couldn't be read |
| `progress.replaced`, `is_sound_on.replaced` | A copy of one that had fields which a save dropped |
| `stet:newest build`, a space, and an address in the site's own folder | Stet's note of the site's build, once a score or the sound setting has been saved |
| `game/1` to `game/15` | A garden pond's kept game |
| `game/` and a date, as in `game/2027-01-09` | A nightly pond's kept game |
| `game/shallow-N`, `game/deep-N`, `game/bottomless-N` | A wild pond's kept game, where N is from 0 to 4294967295, with no sign or leading zero |

- **Proved:** Only `game/` and a pond's own name is taken for a kept game, and keeping games or giving
  them up changes no other name. So they never touch a score, the sound setting, or another page's save
  such as `game/chess-1` or `game/03`.
- **Proved:** Nothing else writes to storage, except saving a score and turning sound on or off.
- Those two write only their own names in the table.

## Working on it

    stet test           # runs the tests, which need Chromium
    stet test --scripts # also runs the scripts in test/, which need Python
    stet prove          # proves the claims

The program is in site/src, and x.tests has the tests of x.stet. removal.tests tries Remove touch on the
page, and helpers.tests and tab.tests have what the tests share. The scripts in test/ do what a page test
can't do to a browser.

| Files | What they have |
|-|-|
| basin, water, pond, game, timeline, progress | The rules, with their claims |
| garden, wild, place, hint | The ponds, and the search behind the hints |
| lanes, proofs/ | The lower bound behind par, and why it's true |
| play | The open game, its moves, and what follows each change |
| address, notice, coach, animation | Which pond is open, the notice, the hint that's showing, and the motion |
| scores, kept, bookmark | The best scores and the games that the browser keeps |
| aim, keys, presses | The next touch, the shortcuts, and what counts as one press |
| sound, tunes, speakers | The sound setting, the notes, and when they may play |
| shapes/, paint/ | The geometry of the picture, and its painting on the canvas |
| app and the rest | The views, and their words |

The page uses Stet's look, icons, dialog and shortcuts. It leaves out these parts:

- It doesn't use extra/undo, because hints and the game's claims need to read earlier beats.
- It doesn't use list_keys, which moves along one axis and not over a grid.
- It has no tooltips, because one line of advice says all that there is to say.
- The notice isn't a toast, because a toast goes by a timer or by hand, and not when the beat changes.
- Games are kept with plain `Storage`. One `storage.slot` would let a tab or a damaged game lose the
  others, and `storage.records` isn't read until after the pond has opened.
- The timeline isn't range_slider, which has two thumbs. Nor is it the browser's own slider, which takes
  the focus when it's pressed, and with it the arrows from the pond.
