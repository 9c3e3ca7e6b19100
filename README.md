# Mend the Moon's Reflection

A quiet puzzle in a web page. The moon lies in pieces on a garden pond. Touch the water at the right
places and moments to cancel its ripples, and the reflection gathers until it's whole.

There are fifteen garden ponds that teach the game, a new pond for each date, and wild ponds of three
depths that grow from a seed. Each has its own address to share. Your best scores and your
unfinished games are kept in the browser.

    stet run --watch    # serves it at http://127.0.0.1:8080
    stet test           # the page tests need Chromium
    stet test --scripts # and the scripts in test/ need Python too
    stet prove
    stet release        # writes the site to site/dist

It's written in Stet, whose pages are experimental. It has only been tried in Chromium.

## Sharing a host

The site works in any folder, but all the pages of a host share one local storage. The game takes these
names there as its own, and **no other page on its host may use them:**

| Name | What it holds |
|-|-|
| `progress` | The best scores |
| `is_sound_on` | The sound setting |
| `progress.unread`, `is_sound_on.unread` | A copy of one that couldn't be read |
| `progress.replaced`, `is_sound_on.replaced` | A copy of one that had fields which a save dropped |
| `game/1` to `game/15` | A garden pond's kept game |
| `game/` and a date, as in `game/2027-01-09` | A nightly pond's |
| `game/shallow-N`, `game/deep-N`, `game/bottomless-N` | A wild pond's, where N is from 0 to 4294967295, with no sign or leading zero |

It never changes or deletes a save of any other name, such as `game/chess-1` or `game/03`. Those don't
count among its 20 games, and aren't given up to make room for a score.

## How to play

Gold ripples are crests and hollow blue ones are troughs. Wait until some meet on one square, and
touch that square with the opposite wave. Waiting is free, and par is the fewest touches that will do.
A ripple that's drawn as an arrowhead, trailing green, is bound for the reeds, and needs no touch.

| To | Click or tap | Keys |
|-|-|-|
| Touch the water | A square | Arrows, then Enter |
| Send the other wave once | Right click, or Shift and click | Shift and Enter |
| Choose the wave | Crest or Trough | X |
| Wait a beat | Wait a beat | Space |
| Undo, redo, start over, get a hint, go on | Their buttons | Z, Y, R, H, N |
| Choose a beat | The timeline, or drag along it | Tab to it, then arrows, Home or End |
| Go to the touch before or after | Its mark on the timeline | Tab to it, then Page Down or Page Up |
| Take a touch out of the line | Its mark, then Remove touch | On its mark, Delete or Backspace |

A key that types a letter of a non-Latin alphabet counts as the letter in its position on a US
keyboard, and so does one that types such an alphabet's own vowel or tone sign, as in Thai. Any other
key goes by what it types. Combinations with Ctrl, Alt or Meta are left to the browser.

## The rules that it keeps

The brief left some things open, and they're settled like this. A touch meets the ripples where
they're shown, and then a beat passes. A bounce takes one beat and keeps a ripple's height. The bank
bounces ripples as a stone does. Touching anything but water does nothing. Undo and hints cost
nothing. In play, a double click or a held key is one press, except that Wait, Undo, Redo and the
timeline's keys count each. A hint's search waits at most 8 beats for a touch, so it may say to go back
where a longer wait would still make par.

A double click or tap that closes a dialog is one press, whatever the dialog had covered. So for half a
second, a press does nothing if it's within 10 pixels of that click, or 50 for a finger or a pen. A press
anywhere else counts, and so does a key.

Undo, Start over and a hint's Go back remember the moves that they take back. A game's *line* is its
moves played, and then those remembered. Redo makes the next remembered move just as if by hand. Making
that move by hand keeps the rest, any other move forgets them all, and a refused move forgets nothing.
Remembered moves count for nothing in the figures, hints or scores.

The timeline runs from beat 0 to 12 beats after the beat of the line's last touch (to beat 12 if it has
none), or to the line's end if that's later. But it stops where the pond would be still.

- However a beat is reached, the water and figures are what playing the line that far by hand gives.
- Going back is undoing, and going forward is redoing. Past the line's end it's waiting, and those waits
  join the line. Going back and forth never adds, loses or changes a touch.
- Choosing another beat is immediate and silent, and clears a requested hint. Choosing the present beat
  changes nothing, and nor does R at beat 0.
- A win that's reached on the timeline has its score and its chime, even in the middle of a drag. Only
  stilling the pond earns a score, and opening a game never does.
- With the focus on the timeline, Right and Up go forward, and Left and Down go back. The pointer never
  gives it the focus.

Remove touch turns the next remembered move into a wait, and is enabled just when that move is a touch.
The later moves stay remembered, at their own beats. Its keys work wherever the other shortcuts do.

- It never moves another touch to a different beat or square, or changes its wave.
- It never changes the moves played, or a best score, even if the new line ends in a win.
- If the new line stills the pond before its end, it ends there, and the moves past that beat are
  forgotten. The ticket didn't cover this, but no move can be made on a still pond, and a line with
  one couldn't be redone or kept.
- It's silent, and takes no time. The water, the figures, a hint and the notice for a mistyped address
  all stay. It's a change to the game, so the new line is kept.
- Undo and Redo don't bring the touch back. Making it again by hand forgets the later moves, as any
  different move does.

An address always means the same pond, since people share addresses and scores are saved under them.
So a different generator, or a changed garden pond, needs new addresses. The nightly pond follows the
player's own date, and a game in progress carries on past midnight. An address that names no pond
opens the player's next one, with a notice that goes when the beat or the pond changes. A bare or empty
address gets no notice.

A pond's unfinished game is kept after every change, and opening that pond by any route carries on
with it, with its whole line and at the same beat. Choosing the open pond in Ponds only closes the
dialog, unless it's won, when it starts afresh with an empty line.

- A game that comes back is exactly the game that was left, on the pond where it was played. If it
  can't be read, or the rules refuse any move of its line, the pond opens at beat 0 with an empty line.
- A game that's won or has an empty line isn't kept, and nor are any but the 20 that were changed last.
  A won game is kept again once the player goes back.
- Tabs never disturb each other's play. On the same pond, the latest change is the one that's kept.
  Opening or choosing a pond isn't a change, even when that starts it afresh, and nor is R at beat 0.
- Keeping games never loses, changes or earns a best score. If a score has no room to be saved, the
  oldest games are given up until it has.
- If storage is full, play goes on. A game that couldn't be kept opens at beat 0, and not at some
  earlier beat.

A sound plays when it's made, or not at all. If the browser allows none until a finger lifts, it plays
then, and only the latest does if that finger made several. One that can't start within a second of that
is dropped. So is the rest of one that's cut short, as when the page is left or frozen, or a call comes.

With sound off, the page is silent. Turning it off, in any tab, ends every note within a tenth of a
second, even one that hasn't begun, and turning it on again brings none of them back.

With forced colors, as in a high contrast theme, the timeline, the buttons and their drawings take the
theme's colors, and the chosen wave has its highlight. The pond keeps its own.

**Proved,** for every pond and every move. The proofs cover the rules below, but don't rule out a crash
or a search that never ends. The page that takes your presses, applies the rules and shows the result
is only tested.

- A touch adds 1 or -1 to the four directions of its square, and changes nothing else. Ripples that
  share a square and a direction are one ripple, with a whole-number height, which is gone at 0.
- In a beat, a ripple with water ahead moves exactly one square that way. One that meets a stone or the
  bank stays on its square, going the opposite way, and one that meets reeds is gone. Its height is
  unchanged, whatever it passes. No ripple appears from nowhere, or leaves the water.
- A game's water is always what its moves have made of the pond, so nothing else advances time. Going
  back restores the earlier water exactly.
- Two games of a pond that have played the same moves have the same water, touches and beat, however
  they got there and whatever they remember.
- Going to a beat gets there, unless the pond is still first. It loses and changes no move of the line,
  and adds only the waits that it takes to get there.
- The next remembered move is never refused, and keeps the rest. Any other move forgets them all, unless
  it's refused, when it changes nothing.
- A touch is removed just when it's the next remembered move, and a wait takes its place. The beat, the
  water and the moves played stay the same. Every other move keeps its beat, square and wave, and none
  is lost unless the pond would be still before it. Removing one never saves or changes a score.
- The timeline ends where the rule above says. Each touch of the line has a mark, with its beat and its
  wave, and nothing else has one. Finding the nearest mark is only tested.
- A game is won exactly when no ripple is left. Until then, the number that says how broken to draw the
  moon stays at a quarter or more, where 0 is a whole moon. Only a win lets it fall to 0.
- No game is won in fewer touches than par, however long the player waits. The verdict ends "It can't
  be done in fewer" just when the game took par. lanes.stet explains the lower bound behind this.
- A hint says only to wait just when waiting would win. Waiting then wins within twice as many beats
  as the pond is wide. When it's given, a hint never asks for a touch in the past, or to go back to a
  later beat. That its touch, or the beat that it goes back to, leads to par is only tested.
- Each pond has a name of its own, such as `3` or `deep-4127`, for its address and its score. A name
  always leads back to the same garden number, date, or depth and seed.
- A win sets the pond's best score to the lower of the old one and the touches used. A game that isn't
  won sets no score, and no other pond's score is added or changed.
- An unfinished game that's saved reads back exactly, with its whole line, its present beat and the same
  water at every beat. A damaged one never opens as won, or with a move that the rules refuse. But if
  the damage leaves other legal moves, it goes unnoticed, and the pond opens with those.
- Keeping a game saves only that game, and only if it isn't won and its line isn't empty. Keeping games
  and giving them up change or delete only `game/` and a pond's own name, so never a score, the sound
  setting or another page's save. Just those names are taken for kept games. That a game does get kept,
  under its own pond's name, and that other ponds' games aren't deleted too soon, is only tested.
- Nothing else writes to storage, but for saving a score and turning sound on or off. Which names those
  two write is only tested.
- The code that chooses a pond and opens it saves and deletes nothing. That the press which chose it
  does nothing more is only tested.

**Checked each time that a pond is built:** it starts with ripples, playing its own touches stills it,
and there are only as many of them as any win needs. It's proved that no pond can be built without
passing those checks, but the loop that plays the touches is only tested. The garden's ponds are built
by the compiler.

**Only tested:**

- That an address keeps its pond. The ground, ripples and par of every garden pond, 124 wild ones and
  85 nightly ones are pinned in place.tests. Two are also played in the browser, which checks the text
  that their scores are saved as.
- That the nightly pond follows the player's date, either side of UTC and across midnight.
- That every seed grows a pond, with the par that its depth promises.
- That following the hints stills a garden, wild or nightly pond in par, after any play. The exception
  is a player who's over par and need only wait, whom the hints let finish.
- That remembered moves make no difference to a hint.
- That the line of advice says "You need only wait" at the right times. It uses the proved bound.
- That the moon is painted in pieces while there's a ripple, and as one disc soon after the last.
- That the ripples drawn and described as bound for the reeds are the ones that waiting takes there.
- That a drawing of a pond is read into the right squares, and which way each direction points.
- The page itself: its controls, figures, words, drawing and layout, and that it opens the pond in its
  address and saves the score under that key.
- That a double click or tap that closes a dialog is one press, over each button, the timeline and the pond.
- The timeline's pointer, fingers and keys. It's marked as a slider, but no screen reader has been tried.
- Remove touch's button and keys, that it's silent, that a hint and the notice stay, and that the new
  line is kept.
- That the timeline keeps up with a line of 5,000 beats. A jump takes under 30 ms on a desktop machine,
  even if every beat is a touch, and removing the first touch takes about a tenth of a second. Marks of
  one wave that would share a pixel are drawn once.
- That a game is kept after every change and comes back by every route, which 20 are kept, and what
  happens with two tabs, a damaged game or full storage.
- The notice for a mistyped address. It's marked as an alert, but no screen reader has been tried.
- The letter keys, on eleven keyboard layouts, and that no key does anything with Ctrl, Alt or Meta.
- That moves make a sound when it's on, that the timeline makes none but a win's, and that the page is
  silent once it's off.
- That a win by a tab's first tap has its chime, and that no sound is held over. The phone and its call
  are emulated.
- The contrast of the timeline, the words and the drawings with forced colors, in Chromium's light and
  dark themes.
- That the picture comes back after the browser's graphics restart, and that the site works in any
  folder of its host.

A script listens for whether there's a sound, but nothing checks how it sounds.

## Where things are

The program is in site/src. test/ has scripts for what a page test can't do to a browser.

| Files | What they have |
|-|-|
| basin, water, pond, game, timeline, progress | The rules, with their claims |
| garden, wild, place, lanes, hint | The ponds, their par, and the search behind the hints |
| proofs/ | Why the lower bound in lanes is true, and when waiting is enough |
| shapes/ | The geometry of the moon, the ripples and the shore, and their motion |
| paint/ | The painting on the canvas |
| bookmark, kept | An unfinished game as text, and the ones that the browser keeps |
| play, aim, keys, double_press, chimes | The page's state, its keys, presses and sound |
| app and the rest | The views, and their words |

The page uses Stet's look, icons, dialog and shortcuts. It leaves out extra/undo, because a hint needs
to read earlier beats and the game's claims are about that history. It leaves out list_keys, which
moves along one axis and not over a grid, and tooltips, because one line of advice says all that there
is to say. It leaves out toasts, because the notice for a mistyped address has to go when the beat
changes, and a toast goes by a timer or by hand. Games are kept with plain `Storage`, because one
`storage.slot` would let a tab or a damaged game lose the others, and `storage.records` isn't read
until after the pond has opened. The timeline isn't range_slider, which has two thumbs, nor the
browser's own slider, which takes the focus when it's pressed, and with it the arrows from the pond.
