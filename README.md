# Mend the Moon's Reflection

A quiet puzzle in a web page. The moon lies in pieces on a garden pond. Touch the water at the right
places and moments to cancel its ripples, and the reflection gathers until it's whole.

There are fifteen garden ponds that teach the game, a new pond for each date, and wild ponds of three
depths that grow from a seed. Each has its own address to share. Your best scores are kept in the
browser, but a game in progress isn't.

    stet run --watch    # serves it at http://127.0.0.1:8080
    stet test           # the page tests need Chromium
    stet prove
    stet release        # writes the site to site/dist

It's written in Stet, whose pages are experimental. It has only been tried in Chromium.

## How to play

Gold ripples are crests and hollow blue ones are troughs. Wait until some meet on one square, and
touch that square with the opposite wave. Waiting is free, and par is the fewest touches that will do.

| To | Click or tap | Keys |
|-|-|-|
| Touch the water | A square | Arrows, then Enter |
| Send the other wave once | Right click, or Shift and click | Shift and Enter |
| Choose the wave | Crest or Trough | X |
| Wait a beat | Wait a beat | Space |
| Undo, start over, get a hint, go on | Their buttons | Z, R, H, N |

## The rules that it keeps

The brief left some things open, and they're settled like this. A touch meets the ripples where
they're shown, and then a beat passes. A bounce takes one beat and keeps a ripple's height. The bank
bounces ripples as a stone does. Touching anything but water does nothing, and so does the second half
of a double click. Undo and hints cost nothing.

**Proved,** for every pond and every move:

- A touch adds 1 or -1 to the four directions of its square, and changes nothing else. Ripples that
  share a square and a direction are one ripple, with a whole-number height, which is gone at 0.
- In a beat, every ripple arrives with its height unchanged, whatever it passes, unless it runs into
  reeds. It keeps its direction just when there's water ahead. No ripple appears from nowhere, or
  leaves the water.
- A game's water is always what its moves have made of the pond, so nothing else advances time. Going
  back restores the earlier water exactly.
- A game is won exactly when no ripple is left. The unrest that the moon's shape is worked out from is
  0 just then.
- Recording a game keeps the lower score, ignores a game that isn't won, and spoils no other pond's.

**Checked each time that a pond is built:** it starts with ripples, and playing its own touches stills
it. It's proved that no pond can be built without passing that check. The garden's ponds are built by
the compiler.

**Only tested:**

- That the moon is painted in pieces while there's a ripple, and as one disc soon after the last.
- That par can't be beaten. Each pond's par equals a lower bound, which lanes.stet explains.
- That every seed grows a pond, and that following the hints stills a garden pond in par.
- The page itself: its controls, figures, words, drawing, layout, addresses and saving.

The sounds are played during the tests, but nothing checks how they sound.

## Where things are

Everything is in site/src.

| Files | What they have |
|-|-|
| basin, water, pond, game, progress | The rules, with their claims |
| garden, wild, place, lanes, hint | The ponds, their par, and the search behind the hints |
| shapes/ | The geometry of the moon, the ripples and the shore, and their motion |
| paint/ | The painting on the canvas |
| play, aim, keys, chimes | The page's state, its keys and its sound |
| app and the rest | The views, and their words |

The page uses Stet's look, icons, dialog and shortcuts. It leaves out extra/undo, because a hint needs
to read earlier beats and the game's claims are about that history. It leaves out list_keys, which
moves along one axis and not over a grid, and toasts and tooltips, because one line of advice says all
that there is to say.
