# Reviews

## 2027-01-09, of e02ab12

Two bugs, the second of them slight. No wrong score was found, and no round or drill was lost except
as README.md says. It was all tried in Chromium, with emulated touch and no real phone.

### Bugs

**1. After a slow tap, the chart shows a bone that isn't hung, and another puppet is scored.**

- Input: on a touch screen of 390 by 800, open `?animal=7` and hang the ticket's usual puppet (66,
  32, 117, 90, 56, 56, 97 and 129 mm). Make them dance, tap "Correct it", and select the neck. Touch
  the heap's 42 mm neck for 300 ms without moving, and lift the finger. Tap "Make them dance".
- Right answer: once the finger is up, the chart shows the puppet that will dance. Either the 42 mm
  neck is hung and the report says 94, or the chart still shows the 32 mm one. README.md says to "tap
  a bone", and that the marks are "those of the puppet as it now hangs".
- What it did: the chart drew the 42 mm neck, a little paler than a hung one, and still did five
  seconds later, above "Does the neck look right beside the rest?" The report then said 82, with a
  neck of 32 mm that's "24% too short". Tapping Longer instead took the neck that's shown from 42 mm
  down to 37.
- Touches of 100 and 200 ms hung the bone, and all from 280 to 1,500 ms did this. It also happens
  before the first comparison, whose score is the one that's saved. In a page test, `finger_down`,
  `wait(300ms)` and `finger_up` show it.

**2. With reduced motion, the first screen's puppet dances once a drill has been started.**

- Input: set `prefers-reduced-motion: reduce`, and open the page. Press Sketchbook and "Drill the
  neck", and then "Stop the drill".
- Right answer: the puppet stands still, as it does when the page opens. game.stet gives the rule:
  "The dance that has to be remembered always plays. The others wait if motion isn't wanted."
- What it did: it danced beside the drill's briefing, and on the first screen afterward. Neither has
  a Pause button.

### For the owner to decide

- **Should a sketchbook whose text is cut short lose every round?** With the last five characters of
  49 rounds gone, it showed none, and after one more round it had one, and no notice. README.md
  allows that. The old text stays in the browser as `sketchbook.unread`, but the page can't restore
  it.
- **Should erasing remove those copies too?** After "Tear out every page", that text was still in the
  browser's storage. So was `sketchbook.replaced`, with 48 good rounds, for a book that had had one
  bad page. The page never shows either.
- **Is 25 units still "slightly" behind a curtain?** README.md's 10 of 640 is for the first 600
  animals. Of the first 20,000, 27 hide about 15 or more, and the worst is `?animal=9918`, at 25.
  There it's a skull's horns, and the skull's length can still be seen.

### What else was tried

- Four ordinary rounds and two whole drills, with corrections of every animal, by 234 random clicks,
  taps, drags and button presses. All 39 comparisons and both misses agreed with a separate model of
  the scoring. No bone was lost or doubled, going back moved none, and no correction was saved.
- Double clicks and double taps on "Correct it" and "Make them dance" in six windows, and taps on
  every length in a heap with fingers of three sizes. The only oddity was in a window 520 wide, where
  a double click on "Correct it" tries the bone beneath it on the chart, without hanging it.
- Two tabs on one animal, erasing from another tab during a correction, a full sketchbook, storage
  that's full, blocked or damaged behind the page's back, and eleven odd or extreme links.
- The first dance and its fall were clear of the curtains for animals 1,000 to 1,800.
- Five slips, made in a copy, left all 107 claims proved: wiping the sketchbook before each round is
  saved, finding no round readable in a damaged one, keeping the old chart for the next animal,
  marking a true bone as the heap falls, and marking one in the heap from the saved sketchbook. The
  tests weren't run on them. Marking one in the heap from the animal itself was refused.

## 2027-01-09, a second review, of 97853b0

Two more bugs. The code is the same as above, so that review's two are still open. This one drove
the built site in headless Chromium, with scrollbars and animations on. Touch was emulated.

### Bugs

**3. A click or a tap on the middle of a long tail hangs another bone.**

- Input: in a window of 1280 by 800 that has a scrollbar, open `?animal=64`. Hang 76, 149, 117, 157,
  37, 56, 74 and 64 mm, which is exact but for the tail, and scores 94. Press "Correct it", and
  select the tail. Click the heap's 181 mm tail halfway along it, at (373, 270) in the window. On a
  touch screen of 390 by 800, tap it at (221, 175).
- Right answer: that tail is hung, which makes the puppet exact, for 100. It's lit, and nothing is
  drawn over it or touches it there. README.md says "Click a bone" and "tap a bone".
- What it did: it hung the unlit 155 mm spine that lies above the tail, in place of the true 117 mm
  one, and selected the spine. The tail stayed at 157 mm. The report said 82, with a spine that's
  "32% too long". The mouse and the finger did the same.
- In `?animal=10`, the same tail's middle, at (468, 251), hangs an 85 mm neck: 88, and not 100.
- Of the first 200 animals, 45 have a long tail. In 34 of those heaps, some point on a tail's center
  line belongs to another bone, and for animals 10, 64, 100, 118 and 135 it's on the true tail. All
  those points were on tails of 157 mm or more, from 30% to 75% of the way along.

**4. After a visit to another tab, the chart shows a bone that isn't hung.**

- Input: with a mouse, open `?animal=7` and hang the usual puppet. Make them dance, press "Correct
  it", and select the neck. Drag the heap's 42 mm neck a little way, drop it back in the heap, and
  move the pointer off the heap. The chart rightly shows the 32 mm neck. Go to another of the
  browser's tabs, come back, and press "Make them dance".
- Right answer: the chart still shows the 32 mm neck, since nothing was done to it, and the pointer
  isn't on a bone.
- What it did: the chart drew the 42 mm neck, a little paler than a hung one, and nothing in the
  heap was marked as pointed at. It still did five seconds later, with the pointer on "Make them
  dance". The report then said 82, for the 32 mm neck, where the puppet on the chart would get 94.
- It also happens after a drag that's canceled by Escape, after a right click on the bone, and
  before a first comparison, whose score is saved. It looks like bug 1, but needs no touch screen,
  so check it separately once that's mended.

### For the owner to decide

- **Should the heap and the chart both fit in a narrow, upright window?** At 720 by 800, which is
  half of a laptop's screen, the chart runs from 597 to 1,132 pixels down. So the puppet is out of
  sight while you choose a bone, and holding a dragged bone at the window's edge doesn't scroll. The
  ticket asks for both only at 390 by 800.
- **Should a tab from before drills be able to drop them?** README.md allows it. One round in a
  build of 3049b77 removed a finished drill, and the newer tab said "Not drilled yet", with no
  notice. It matters only if such a version was ever published.
- **Should a second look count as a first try?** README.md allows that too. Reloading `?animal=7`
  with two bones hung showed the dance again, and the 100 that followed was saved.

### What else was tried, and held up

- Sixty random sketchbooks of 1 to 50 rounds, in the format from before drills, against a separate
  model. Every average, count, habit and card agreed.
- Leaving the page, adding a round in another tab, and coming back by Back to the page as the
  browser had kept it. No round was lost.
- Serving it from a folder and as index.html, copying a link there, and starting a drill from a link
  with bones hung.
- Where the next screen's buttons fall under "Make them dance", "See the summary" and "Tear out
  every page", in 28 windows. "Next animal" is under the first in some, but double clicks and taps
  in six windows didn't skip the comparison.
- A second finger or Enter during a drag, a swipe that starts on a bone, sorting the report's table,
  and the restringing screen in forced colors.
- A Glance in real time with the music on, which lasted 5 s with its curtain. With the processor six
  times slower, a drill's next animal took at most 1.1 s.
- Charts of extreme bones and empty places, worked out for 1,900 heaps. A bone's rough shape passed
  the chart's edge in three, by at most 10 of its 640 units.
