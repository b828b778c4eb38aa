# Put the Bones Back

A game of remembering proportions. An invented animal's skeleton dances in a toy theater for a few
seconds, and collapses into a heap of forty bones. You restring it from memory, and then both
puppets do the same dance side by side. The score says how far off your size was, how far off your
proportions were, and whether you made a caricature of the animal or made it ordinary.

It's written in Stet, whose pages are experimental. It has only been tried in Chromium.

    stet run --watch    # serves it at http://127.0.0.1:8080
    stet test           # runs the tests, many of them in Chromium
    stet prove          # proves the claims
    stet release        # writes the site to site/dist

## How to play

1. Choose a look of 4, 8 or 16 seconds, and raise the curtain. There's no second look.
2. Fill the chart's eight places. Click a bone or drag it over, or use Tab and Enter. On a touch
   screen, tap a bone, or rest a finger on it to drag. Shorter and Longer exchange a hung bone for
   the next length in the heap. The dance, the heap and the chart are all drawn at one scale.
3. Make them dance. You can pause, trace the original behind your puppet, and match their sizes.

The sketchbook averages your latest 50 animals, and is kept only in your browser. A second try at
an animal that's in it isn't counted. A link such as `?animal=7` gives a friend the same animal and
the same heap. A reload abandons the round that you're in.

## How it's scored

- Lengths go up in steps of 15%. Three of each animal's bones are unusual, which means three to five
  steps from ordinary. A leg bone and its twin on the far side are tied together, and count as one.
- **Size** is the median of your eight errors. It costs no points.
- **Proportion** starts at 100, and loses 6 for each step of error that's left once the size is
  taken out. So even a true bone is out of proportion if most of the others have grown or shrunk.
- **Character** adds up those errors for the three unusual bones. Away from ordinary is caricature,
  and toward it is toning down. A pull counts only as far as ordinary, since by then the bone has no
  oddness left to lose. So if you push two bones out by 3 steps and 1, and pull back by 5 a bone that
  was 3 from ordinary, that's 4 against 3, and a caricature. If the two sides are equal, it's "Both
  ways". The percentage sets the steps of oddness in your puppet against those in the original.

## The rules that it keeps

These are proved, in site/src/rules/.

- Every original bone is in the heap, and no two places rely on the same one.
- Each place has a spare that's a step longer than the truth, and one that's a step shorter.
- The middle bone isn't reliably right. Each place adds five lengths to the heap, and the heap is
  the same whichever of the inner three is true. (It does show which bones were unusual.) That the
  three come up about equally often is only tested.
- Each bone fills at most one place, and only a place of its own shape. A bone that fits is never
  refused, and hanging it moves no other bone but the one that it replaces.
- Bones of equal shape and length are interchangeable: either one gives the same set of lengths,
  which is all that the score is given.
- Making every bone larger or smaller alike changes the size by that much, and changes no
  proportion. Full marks go to the original at any size, and to nothing else. If five or more bones
  are right, so is the size, and none of those bones is blamed.
- You're told that you lean toward caricature, or toward the ordinary, only if you moved an unusual
  bone that way, with the size taken out. If you moved them only one way, that's what you're told.
- A second try at an animal that's in the sketchbook leaves it as it was.

It's also proved, in site/src/app.stet, that the function that erases the sketchbook is called only
after you confirm. That proof rests on Stet's experimental model of pages.

The rest is only tested: inventing the animals, the number of points, the percentages, the averages
and the wording; that both puppets do the same dance at their true lengths; that everything stays in
the picture; and that the page shows what the rules work out, by mouse, touch and keyboard. The
tests check that the music runs without a fault, but not how it sounds.

## Where things are

| In site/src/ | |
|-|-|
| rules/ | The deal, the chart, the score and the sketchbook, as plain values with their claims |
| motion/ | The dance, the poses, the fall, the pile and the camera |
| art/ | The drawings of the bones and the theater |
| screens/ | The views, and the page tests that go with them |
| game.stet, bench.stet, records.stet, sound.stet | The page's state |

The page uses Stet's look, icons, tabs, dialogs, toasts and data table. It leaves extra/sortable's
lists, since bones are dropped on a drawing and not put in order, but uses that package's
`dragging`. It leaves widgets/shortcuts and widgets/tooltips, since it has no keys of its own but
Escape to cancel a drag, and its controls are labeled.
