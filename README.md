# Put the Bones Back

A game of remembering proportions. An invented animal's skeleton dances in a toy theater for a few
seconds, and collapses into a heap of forty bones. You restring it from memory, and then both
puppets do the same dance side by side. The score says how far off your size was, how far off your
proportions were, and whether you made a caricature of the animal or made it ordinary.
The sketchbook shows which bones you exaggerate, and lets you drill them.

It's written in Stet, whose pages are experimental. It has only been tried in Chromium.

    stet run --watch    # serves it at http://127.0.0.1:8080
    stet test           # runs the tests, many of them in Chromium
    stet prove          # proves the claims
    stet release        # writes the site to site/dist

## How to play

1. Choose a look of 4, 8 or 16 seconds, and raise the curtain. There's no second look.
2. Fill the chart's eight places. Click a bone or drag it over, or use Tab and Enter. On a touch
   screen, tap a bone, or rest a finger on it to drag. Shorter and Longer exchange a hung bone for
   the next length in the heap. The dance, the heap and the chart are all drawn at one scale.
   Any part of a bone that's drawn takes that bone, or the top one where two overlap. A press just
   beside a bone, where nothing is drawn, goes to the top unseen grip, so a near miss on a long tail
   may take its neighbor. A touch that
   never strays over 10 pixels is a tap, however long it rests. Any other drag that's put back or
   canceled hangs nothing. A bone that you point at, hold, or reach by Tab is marked in the heap and
   tried on the chart, and otherwise the chart shows just what's hung.
   A dragged leg bone goes to the leg, or the leg's tag, that's nearest to the pointer.
3. Make them dance. You can pause, trace the original behind your puppet, and match their sizes.
4. Correct it, if you like, and make them dance again.

With reduced motion, the first screen's puppet stands still, beside a drill's briefing too, and the
comparison waits until you press Play. The dance that you have to remember always plays.

The sketchbook averages your latest 50 animals, and is kept only in your browser. A second try at
an animal that's in it isn't counted. A link such as `?animal=7` gives a friend the same animal and
the same heap.

If the saved sketchbook is damaged, every entry that can be read is kept, in its order, and the
sketchbook says how many pages couldn't be. If what's saved isn't a sketchbook's list of entries at
all, as when its text is cut short, it says "Your sketchbook couldn't be read." A page that was
already open then goes on showing the rounds that it had. Either notice stays until a round or a
drill is added or you erase the sketchbook, and nothing is saved before then. An animal whose only
entry was left out counts as not yet tried. A drill that can't be read is one page. If the list of
drills isn't a list, that's one page too, and so is the list of rounds if there are drills beside
it.

The browser may keep a copy of a damaged sketchbook's old text, which the page never shows. "Tear
out every page" removes that too, so once you confirm, no round or drill is left in the browser.
It's offered for a blank sketchbook if an earlier version left such a copy behind.

## Correcting a puppet

Every comparison, in a drill too, offers "Correct it", unless all eight bones have their true
lengths. A perfect copy at another size still offers it.

- It goes straight back to the restringing screen, with the same place selected and at the same
  scale. No bone moves, on the chart or in the heap.
- "Make them dance" then brings a new comparison, whose marks are those of the puppet as it now
  hangs. The dance starts from its beginning, with both switches off. The report adds "Your first
  puppet scored 82.", which is always the first that you finished since this animal's curtain rose.
- You can correct as often as you like, and the next animal starts with an empty chart.
- A correction is never saved, since by then you've seen the answer. That holds even if you've
  erased the sketchbook meanwhile. A drill counts each animal's first puppet, and its "2 of 6" stays
  as it was while you correct one.
- Leaving in the middle of a correction asks first if a bone is on the chart, as in any round. What
  was already saved stays saved.

## Drills

The sketchbook offers a drill for each of the eight bones. You choose one look, and restring six
different animals, none of which is among the sketchbook's rounds.

- In each, the drilled bone is unusual, and of the other two unusual bones one is long and one
  short. The drilled bone's six unusual lengths are equally likely in every round.
- The heap has all thirteen lengths of that bone in place of its five, which makes 48 bones. A drill
  gives no link to its animals, and leaves their numbers off the chart.
- The summary draws each true bone beside yours, and counts those that you exaggerated and toned
  down. Your **miss** is the mean of the six errors in steps, with the size taken out and ignoring
  sign, so one step is "15% off". It's compared with the latest drill of that bone and look that was
  in the sketchbook when you finished, even if the new drill then pushes that one out.
- A drill is saved when its sixth puppet is finished. The sketchbook keeps each bone's latest five,
  and erasing it removes them. A drill never changes its rounds, averages or habits.
- "Stop the drill" or a reload abandons an unfinished drill, and saves nothing. Starting a drill
  abandons any unfinished round or drill. Each asks first if a bone is on the chart, or if you've
  finished some of the drill's puppets. Like the sketchbook, "Stop the drill" can't be pressed
  during the dance that you have to remember, since its question would cover that.

## How it's scored

- Lengths go up in steps of 15%. Three of each animal's bones are unusual, which means three to five
  steps from ordinary. A leg bone and its twin on the far side are tied together, and count as one.
- **Size** is the median of your eight errors. It costs no points.
- **Proportion** starts at 100, and loses 6 for each step of error that's left once the size is
  taken out. So even a true bone is out of proportion if most of the others have grown or shrunk.
- **Character** adds up those errors for the three unusual bones. Away from ordinary is caricature,
  and toward it is toning down. A pull counts only as far as ordinary, since by then the bone has no
  oddness left to lose. So if you push two bones out by 3 steps and 1, and pull back by 5 a bone that
  was 3 from ordinary, that's 4 against 3, and a caricature. If the two sides are equal, it's "Both
  ways". The percentage sets the steps of oddness in your puppet against those in the original.
  A single round gets its verdict however slight its lean.
- **Your habit,** in the sketchbook, counts the kept rounds whose verdict is Caricature and those
  whose verdict is Toned down, and shows both counts. The lead is the larger less the smaller. The
  leading habit is named only if the lead squared is more than four times the two counts together,
  and the verdict over all the animals' unusual bones goes the same way. It's Faithful if no unusual
  bone ever moved, and otherwise "No clear habit". The gauge is the percentage over all those bones.
- **A bone's habit** counts the kept rounds in which that bone was unusual and, with the size taken
  out, you moved it away from ordinary, or the other way. It's named only if the lead squared is
  more than six times the two counts together, since eight bones give eight chances of a false
  alarm.

## Its limits

- A reload abandons the round that you're in. The browser asks first once a bone is hung, though a
  phone may not. With a link, a reload gives a second look, which still counts as a first try.
- The heap shows which bones were unusual, since each place's five lengths lie round the truth.
  Taking the middle one everywhere averages 71 points without watching, and a long neck can't be
  rebuilt nearer to ordinary than two steps. A drill lifts that limit for its one bone.
- In an ordinary heap, a bone's tip may stay slightly behind a curtain, since links must keep their
  heaps. That happens in 7 of the first 600 animals' heaps, by at most 10 of the stage's 640 units.
  The worst of the first 20,000 is animal 9918's, where 25 units of a skull's horns are hidden.
- A tab that's still running a version from before drills drops them when it adds a round.

## The rules that it keeps

These are proved, in site/src/rules/. The proofs are about the rules themselves. That the page gives
them the right animal, bone and sketchbook, and shows and stores their answers, is only tested.

- Every original bone is in the heap, in a drill too, and no two places rely on the same one.
- Each place has a spare that's a step longer than the truth, and one that's a step shorter.
- The middle bone isn't reliably right. A place that isn't drilled has five lengths, and the heap
  has the same bones whichever of the inner three is true. That the three come up about equally
  often, and that a true bone looks like its spares, is only tested.
- A drill's heap has 48 bones, with all thirteen lengths of the drilled one. Its list of bones is
  the same whether that bone was long or short.
- An animal that's drawn for a drill hasn't been in that drill, and isn't among the sketchbook's
  rounds. Its drilled bone is unusual, and it has another that's long and another that's short.
  That's checked on every draw, which goes on until it's so. That the six lengths are equally
  likely, whatever came before, is only tested.
- Each bone fills at most one place, and only a place of its own shape. A bone that fits is never
  refused, and hanging it moves no other bone but the one that it replaces.
- If Longer or Shorter offers a bone, it's from the heap, and is longer or shorter as asked. That
  it's the next length, and is offered whenever there's one, is only tested.
- The score is given just the lengths of the eight hung bones, so bones of equal shape and length
  are interchangeable.
- Making every bone larger or smaller alike changes the size by that much, and changes no
  proportion. Full marks go to the original at any size, and to nothing else. If five or more bones
  are right, so is the size, and none of those bones is blamed.
- Each step of error that's left costs 6 points, down to 0. No more than four bones are too long
  once the size is taken out, and no more than four too short. The size favors neither direction:
  swapping the two skeletons only changes its sign.
- Character goes by the animal's unusual bones alone, with the size taken out. So even a true bone
  counts as moved if most of the others have grown or shrunk.
- A bone's oddness is how far it is from ordinary, or nothing if you pulled it past ordinary. More
  oddness in all than the original had is Caricature, and less is Toned down. The same amount is
  Faithful if no unusual bone moved, and otherwise Both ways. The percentage is your puppet's
  oddness over the original's, to the nearest whole number.
- You're never given a lean in which you moved no unusual bone. If you moved them only one way,
  that's your verdict, and Both ways means that you moved one each way. A copy at another size is
  always Faithful.
- The sketchbook's percentage follows the same rule, over all of its animals' unusual bones
  together. Its two counts and its habit are just as "Your habit" says above. So a habit needs a lead
  of at least five rounds, and is never named with the percentage on the other side of 100.
- A bone's two counts and its habit are just as "A bone's habit" says above. So it needs a lead of
  at least seven rounds.
- A second try at an animal that's in the sketchbook leaves it as it was. Any other round is added,
  and the latest 50 are kept. Adding a round leaves the drills as they were.
- Adding a drill leaves the rounds as they were, and every other bone's drills. Its own bone keeps
  the latest five, in order. It's compared with the latest earlier drill of its bone and look.
  That the page adds a drill's puppets as a drill, and never as rounds, is only tested.
- In a damaged sketchbook, every round and drill that's found readable is kept, and the rest are
  counted. Adding a round or a drill clears that count. Finding the entries, telling which are
  readable, and keeping their order, are only tested.

These are proved in app.stet, game.stet and bench.stet, and rest on Stet's experimental model of
pages.

- "Tear out every page" erases nothing until you confirm. Otherwise the sketchbook is saved only
  when a round or a drill is added. That such a save keeps what was there is only tested.
- Starting or stopping a drill asks first if the page finds unsaved work. Finding it, and the
  question at a reload, are only tested.
- No round or drill is saved while you're correcting a puppet, and finishing a correction adds
  nothing to a drill that's under way. That a first puppet is saved is only tested.
- Going back leaves every bone in its place on the chart, or off it, with the same place selected.
  That they're drawn where they were, and at the same scale, is only tested.
- "Make them dance" compares the bones that are hung, however many corrections came before. That
  the chart shows those bones, unless you're trying another, is only tested.
- Your first puppet is remembered through every correction, and forgotten at the next animal. That
  the next animal's chart starts empty is only tested.
- At a change of screen, the dance that you have to remember never starts paused. The first screen's
  and the comparison's start paused just if the page finds that you want reduced motion. Finding
  that, and that a paused puppet stands still, are only tested.
- The restringing screen never asks the animal which lengths are true, so it can't mark a true bone
  that way. Only the draw of a drill's animal, the first dance with its fall, the scoring and the
  comparison may ask. That the falling heap gives nothing away is only tested. Nor does the proof
  stop the screen from getting the answer another way, as from the sketchbook during a correction
  or a second try, or from the heap that a drill's animal would have had in an ordinary round.

No proof covers what the page draws or says. These are only tested:

- Inventing the animals, the sketchbook's averages, a drill's miss, the percentages for size and
  length, and the wording. A remark on a bone is true of its two lengths, or else says "for your
  puppet's size".
- The restringing screen is the same whichever inner lengths are true. The tests show an animal with
  four different truths. For two animals, they compare the text, the order of the elements, the
  attributes that place and paint them, and the Tab order. For one, they also compare the fall, the
  layout in pixels and the filled chart, and check that a true bone is painted and styled like its
  spares, in the heap and on the chart. They read the markup, and not the colors on the screen.
- So is a drill's, whether its bone was long or short. The tests compare the text and the
  attributes, which include the scale, for a neck, a spine and a thigh, and the layout in pixels for
  the spine.
- Over many animals, a bone's place in the pile, or whether it's unusual, doesn't tell which length
  is true, and nor does another place's true length.
- All eight places are drawn at their lengths in the dance, on the chart and in the comparison, and
  so are all the bones in the heap. A bone's main outline reaches up to about 3 mm past its length,
  or 8 for an unusually short spine. What's attached to it isn't measured, and reaches further: the
  pelvis by about 9 mm, and horns by up to a fifth of the skull.
- The dance, the heap and the chart share one scale in pixels, to within 0.3%, in five windows from
  360 to 1920 wide. So does a dragged bone, in two of them. The two puppets in the comparison share
  a scale of their own. The tests' browser hides scrollbars, so they check that room is left for one.
  A drill's scale is measured in two windows, and so is the one that its summary's bones share.
- Both puppets do the same dance, and everything stays in the picture.
- No bone, with its horns, tusks or tail tip, goes behind a side curtain in the first dance, in the
  fall that ends it, or in the comparison, whatever is built. That takes under a tenth of the size of
  the puppets in the comparison. Nor does a bone of a drill's heap.
- Each stage is wholly in sight, and the heap and the chart are together, in 63 windows from 320 by
  280 to 1920 by 1080. The buttons below them may need scrolling.
- After going back, every bone is on the same pixels as before, in a round and a drill, in two
  windows. The tests' browser skips the heap's slide, so they check only that it isn't asked for.
- "Correct it" is offered unless the puppet is exact, and is beside the button that goes on in nine
  widths of window.
- A bone that's dropped on a place or its tag goes there, and one that's put down on itself stays.
- Pointing, clicking, tapping and dragging take the top bone that's drawn there. That's tried in two
  ordinary heaps and two drills, at spots where a bone meets another or leaves its rough shape.
- After every pair of twelve gestures, by mouse, finger and keyboard, the chart shows what's hung or
  else the one marked bone that the player is on. A rested finger taps just if it stays within 10
  pixels. Touch is emulated, and a return from another tab is played by sending its events.
- On a phone, a tap picks the bone that's under the finger, for all 48 of a spine drill's.
- A simulated player with no lean is given a habit in no more than 6% of 400 books of 20 rounds. The
  same goes for the eight bones' habits together.
- None of eleven kinds of bad round, or six of bad drill, takes another entry with it, and opening a
  damaged sketchbook saves nothing.
- Erasing leaves no round or drill in the browser's storage, after five kinds of damage or none.
- The page shows what the rules work out, by mouse, touch and keyboard.
- The music runs without a fault. Nothing checks how it sounds.

## Where things are

| In site/src/ | |
|-|-|
| rules/ | The deal, chart, score, drills and sketchbook, as plain values with their claims |
| motion/ | The dance, the poses, the fall, the pile and the camera |
| art/ | The drawings of the bones and the theater |
| screens/ | The views, and the page tests that go with them |
| game.stet, bench.stet, records.stet, sound.stet | The page's state |
| pointing.stet | Finding the bone of the heap that a pointer is on |
| menagerie.stet | Where the page gets an animal, whose true lengths a test can replace |
| helpers.tests, measuring.tests | The page tests' shared steps, and their ruler |

The page uses Stet's look, icons, tabs, dialogs, toasts and data table. It leaves extra/sortable's
lists, since bones are dropped on a drawing and not put in order, but uses that package's
`dragging`. It leaves widgets/shortcuts and widgets/tooltips, since it has no keys of its own but
Escape to cancel a drag, and its controls are labeled. The sketchbook's bones and a drill's summary
are lists of bars and pictures with no columns to sort, so they leave the data table.
