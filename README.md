# Put the Bones Back

This is a game of remembering proportions, for someone who is learning to draw figures. An invented
animal's skeleton dances for a few seconds, and collapses into a heap of forty bones. You restring
it from memory, and then both puppets do the same dance side by side. The report tells you whether
your memory made a caricature of the animal, or made it ordinary.

    stet run --watch    # serves it at http://127.0.0.1:8080
    stet test           # runs the tests, many of them in Chromium
    stet prove          # proves the claims
    stet release        # writes the site to site/dist

## Play a round

1. Open http://127.0.0.1:8080/?animal=7. A link like this always gives the same animal and heap.
2. Choose a look of 4, 8 or 16 seconds, and press "Raise the curtain". There's no second look.
3. Hang these bones, in this order. The bones that fit the selected place are lit, and Shorter and
   Longer exchange a hung one for the next length. Only a screen reader is told the millimeters.

   | Place | Length | Among the heap's bones of that shape |
   |-|-|-|
   | Skull | 66 mm | the middle one |
   | Neck | 32 mm | the shortest |
   | Spine | 117 mm | the second shortest |
   | Tail | 90 mm | the middle one |
   | Upper arm | 56 mm | the second shortest |
   | Forearm | 56 mm | the second shortest |
   | Thigh | 97 mm | the fourth longest |
   | Shin | 129 mm | the second longest |

4. Press "Make them dance". The report says "You made a caricature of it." Proportion is 82 out of
   100, the size is "Just right", the neck is "24% too short", and the shin is "15% too long".
5. Press "Correct it", select the neck, press Longer twice, and make them dance again. The report
   now says 94, and "Your first puppet scored 82."

You can click a bone, drag it to the chart, or reach it by Tab and press Enter or Space. On a touch
screen, tap it, or rest a finger on it to drag. A touch that never strays over 10 pixels is a tap,
however long it rests. A bone that you point at, hold or reach by Tab is marked and tried on the
chart, and a drag that's put back or canceled hangs nothing. A dragged leg bone goes to the nearest
leg or leg's tag, and a hung bone comes down if you drop it on the heap.

A press takes the top bone that's drawn there. Just beside a bone, where nothing is drawn, it goes
to the top unseen grip, so a near miss on a long tail may take its neighbor.

In the comparison you can pause, trace the original, and match the sizes. You can correct a puppet
as often as you like, until all eight lengths are true, and each comparison starts afresh. With
reduced motion, the first screen's puppet stands still and the comparison waits for Play, but the
dance to remember always plays.

## How it's scored

Lengths go up in steps of 15%. Three of each animal's bones are unusual, which means three to five
steps from ordinary. A leg bone and its twin on the far side count as one.

- **Size** is the median of your eight errors, and costs no points.
- **Proportion** starts at 100, and loses 6 for each step of error that's left once the size is
  taken out, down to 0. So a true bone is out of proportion if most of the others have grown.
- **Character** goes by the unusual bones, with the size taken out. A bone's oddness is how far it
  is from ordinary, or nothing if you pulled it past ordinary. More oddness in all than the original
  had is Caricature, and less is Toned down. The same amount is Faithful if no unusual bone moved,
  and otherwise Both ways. The percentage is your puppet's oddness over the original's.
- **Your habit** counts the sketchbook's Caricature rounds and its Toned down rounds. The leader is
  named only if its lead squared is more than four times the two counts together, and the verdict
  over all the animals' unusual bones agrees. It's Faithful if no unusual bone ever moved, and
  otherwise "No clear habit". The gauge is the percentage over all those bones.
- **A bone's habit** counts the rounds in which that bone was unusual and you moved it each way. It
  needs six times the counts in place of four, since eight bones give eight chances of a false
  alarm.

## The sketchbook and its drills

The sketchbook averages your latest 50 animals, and is kept only in your browser. It counts neither
a correction nor a second try at an animal that it has, since by then you've seen the answer.

It offers a drill for each bone, in which you restring six new animals with one look. That bone is
unusual in each, and the heap has all thirteen of its lengths. A drill gives no links, and hides its
animals' numbers. Your **miss** is the mean of your six first puppets' errors in that bone, with the
size taken out and ignoring sign. It's compared with your latest drill of that bone and look, even
if the new drill pushes that one out. A drill is saved at its sixth puppet, and each bone keeps its
latest five. Drills play no part in the sketchbook's averages or habits.

A reload, or starting or stopping a drill, abandons whatever is unfinished. Each asks first if a
bone is on the chart or a drill is partly done. The sketchbook and "Stop the drill" can't be pressed
during the dance that you have to remember.

A damaged sketchbook keeps every round and drill that can be read, and says how many pages couldn't
be. A list that's no longer a list counts as one page, and an animal whose page is lost counts as
untried. If the text isn't a sketchbook at all, it says "Your sketchbook couldn't be read", and a
page that was already open keeps the rounds that it had. Nothing is saved over the damage, and the
notice stays, until you add a round or a drill, or erase it.

The browser may keep an unseen copy of a damaged sketchbook's old text. "Tear out every page"
removes the rounds, the drills and those copies. It's offered for a blank sketchbook that still has
old copies.

## What's proved

These hold for every input, and their claims are in site/src/rules/.

- **The heap is fair.** It has every original bone, and no two places rely on the same one. Each has
  a spare that's a step longer and one that's a step shorter. The heap has the same bones whichever
  of a place's three inner lengths is true. A drill's has 48, with every length of the drilled bone,
  and they're the same whether that was long or short.
- **The chart is sound.** Each bone fills at most one place, of its own shape. A bone that fits is
  never refused, and moves only the bone that it replaces. A bone that Longer or Shorter offers is
  from the heap, and is longer or shorter as asked. Equal bones are interchangeable.
- **Size and proportion are as above.** Scaling every bone alike changes only the size, which favors
  neither direction. Full marks go to the original at any size, and to nothing else. If five bones
  are right, so is the size, and none of those is blamed.
- **Character and both kinds of habit are as above.** You're never given a lean in which you moved
  no unusual bone, and a copy at another size is Faithful. Your habit needs a lead of at least five
  rounds, and a bone's needs seven.
- **The sketchbook keeps what it should.** Adding a round keeps the latest 50 first tries, and
  adding a drill keeps its bone's latest five and finds the one to compare with. Neither loses
  anything else. Every page that's found readable in damaged text is kept, and the rest are counted.
- **A drill's animal suits it.** It isn't in that drill or among the sketchbook's rounds. Its
  drilled bone is unusual, another is long, and another is short. That's checked on every draw,
  which goes on until it's so.

These are claimed in app.stet and game.stet, and rest on Stet's experimental model of pages.

- **Erasing waits until you confirm.** So does starting or stopping a drill, if the page finds
  unsaved work. Apart from erasing, the sketchbook is written only to add a round or a drill.
- **A correction doesn't count.** It's never saved or added to a drill, and your first puppet is
  remembered until the next animal. Going back keeps the chart and the selected place.
- **The chart is what dances.** It's emptied as each animal's dance begins, and "Make them dance"
  compares the bones that hang on it.
- **The dance to remember never starts paused.** At a change of screen, any other dance starts
  paused just if the page finds that you want reduced motion.
- **The restringing screen never asks the animal which lengths are true.** Only a drill's draw, the
  first dance with its fall, the scoring and the comparison may ask. That doesn't stop the screen
  from learning the answer another way, as from the sketchbook.

## What's only tested

No proof covers what the page draws or says, or how it takes a pointer.

- **The page feeds the rules, and shows and saves their answers.** That includes finding unsaved
  work, asking at a reload, noticing reduced motion, saving a first puppet as a round or in a drill,
  and keeping what other tabs saved.
- **Chance is even.** The three inner lengths are true about equally often, and so are a drilled
  bone's six. A bone's place in the pile gives no hint, and a player with no lean seldom gets a
  habit.
- **Nothing marks a true bone,** in the falling heap, at the bench, in a correction or in a second
  try. The tests read the markup and the layout, and not the colors on the screen.
- **Bones are drawn at their lengths.** The dance, the heap, the chart and a dragged bone share one
  scale. The comparison has its own, and so has a drill's summary. Going back moves no bone.
- **Everything is in sight.** Each stage fits the window, and the heap and the chart fit together,
  though the buttons may need scrolling. No puppet, and no drill's heap, goes behind a side curtain.
- **The gestures work as described,** and the chart shows just what's hung unless you're trying a
  bone. Longer and Shorter offer the next length whenever there's one.
- **Damaged text is read page by page,** in order, and erasing leaves no round or drill stored.
- **The rest of the sums and words are right.** Those are the invented animals, a link's heap, the
  averages, a drill's miss, the percentages for size and length, and the wording.

## Its limits

- Stet's pages are experimental. This one has been tried only in Chromium, with emulated touch.
- No test covers a second mouse button in the middle of a drag, or how the music sounds.
- A phone may not ask before a reload. With a link, a reload gives a second look, which still counts
  as a first try.
- The heap shows which bones were unusual, since each place's five lengths lie round the truth.
  Taking the middle one everywhere averages 71 points, and a long neck can't be rebuilt nearer to
  ordinary than two steps. A drill lifts that limit for its one bone.
- In about one ordinary heap in a hundred, a bone's tip is behind a curtain, since links must keep
  their heaps. The worst that's known is animal 9918's, which hides part of a skull's horns.
- A bone's outline reaches up to 3 mm past its length, or 8 for an unusually short spine. A pelvis
  or a horn reaches further.
- A tab that's still running a version from before drills drops them when it adds a round.

## Where things are

| In site/src/ | What's there |
|-|-|
| app.stet | It has the page's frame, and the claims that cover every screen. |
| game.stet | It says where the player is, and moves them from screen to screen. |
| bench.stet | It keeps the chart and the selected place. |
| gestures.stet, pointing.stet | They interpret the mouse, a finger and the keyboard, and find what a pointer is on. |
| records.stet, sound.stet | They store the sketchbook, and play the music. |
| menagerie.stet | It fetches an animal, whose true lengths a test can replace. |
| rules/ | It has the deal, chart, score, drills, sketchbook and habits, as plain values with their claims. |
| motion/, art/ | They work out the dance, the pile and the camera, and draw the bones and the theater. |
| screens/ | It has the views, and a file of page tests for each subject. |
| testing/ | It has the tests' shared steps, samples and devices, and their ruler. |

The spec functions, the tests' plain models and testing/measuring.tests check the code by sharing
none of it, so keep them apart from it.

The page uses Stet's look, icons, tabs, dialogs, toasts and data table. It uses extra/sortable's
`dragging` but not its lists, since bones are dropped on a drawing and not put in order. It leaves
widgets/shortcuts and widgets/tooltips, since its only key of its own is Escape to cancel a drag,
and its controls are labeled. The sketchbook's bones and a drill's summary have no columns to sort,
so they leave the data table.
