# Reviews

## 2027-01-09, of e02ab12

Two bugs, the second of them slight. No wrong score was found, and no round or drill was lost except
as README.md says. It was all tried in Chromium, with emulated touch and no real phone.

### Bugs

**1. After a slow tap, the chart shows a bone that isn't hung, and another puppet is scored.**

- Input: on a touch screen of 390 by 800, open `?animal=7` and hang the ticket's usual puppet (66,
  32, 117, 90, 56, 56, 97 and 129 mm). Make them dance, tap "Correct it", and select the neck. Touch
  the heap's 42 mm neck for 300 ms without moving, and lift the finger. Tap "Make them dance".
- Right answer: once the finger is up, the chart shows the puppet that will dance. Either the 42 mm
  neck is hung and the report says 94, or the chart still shows the 32 mm one. README.md says to "tap
  a bone", and that the marks are "those of the puppet as it now hangs".
- What it did: the chart drew the 42 mm neck, a little paler than a hung one, and still did five
  seconds later, above "Does the neck look right beside the rest?" The report then said 82, with a
  neck of 32 mm that's "24% too short". Tapping Longer instead took the neck that's shown from 42 mm
  down to 37.
- Touches of 100 and 200 ms hung the bone, and all from 280 to 1,500 ms did this. It also happens
  before the first comparison, whose score is the one that's saved. In a page test, `finger_down`,
  `wait(300ms)` and `finger_up` show it.

**2. With reduced motion, the first screen's puppet dances once a drill has been started.**

- Input: set `prefers-reduced-motion: reduce`, and open the page. Press Sketchbook and "Drill the
  neck", and then "Stop the drill".
- Right answer: the puppet stands still, as it does when the page opens. game.stet gives the rule:
  "The dance that has to be remembered always plays. The others wait if motion isn't wanted."
- What it did: it danced beside the drill's briefing, and on the first screen afterward. Neither has
  a Pause button.

### For the owner to decide

- **Should a sketchbook whose text is cut short lose every round?** With the last five characters of
  49 rounds gone, it showed none, and after one more round it had one, and no notice. README.md
  allows that. The old text stays in the browser as `sketchbook.unread`, but the page can't restore
  it.
- **Should erasing remove those copies too?** After "Tear out every page", that text was still in the
  browser's storage. So was `sketchbook.replaced`, with 48 good rounds, for a book that had had one
  bad page. The page never shows either.
- **Is 25 units still "slightly" behind a curtain?** README.md's 10 of 640 is for the first 600
  animals. Of the first 20,000, 27 hide about 15 or more, and the worst is `?animal=9918`, at 25.
  There it's a skull's horns, and the skull's length can still be seen.

### What else was tried

- Four ordinary rounds and two whole drills, with corrections of every animal, by 234 random clicks,
  taps, drags and button presses. All 39 comparisons and both misses agreed with a separate model of
  the scoring. No bone was lost or doubled, going back moved none, and no correction was saved.
- Double clicks and double taps on "Correct it" and "Make them dance" in six windows, and taps on
  every length in a heap with fingers of three sizes. The only oddity was in a window 520 wide, where
  a double click on "Correct it" tries the bone beneath it on the chart, without hanging it.
- Two tabs on one animal, erasing from another tab during a correction, a full sketchbook, storage
  that's full, blocked or damaged behind the page's back, and eleven odd or extreme links.
- The first dance and its fall were clear of the curtains for animals 1,000 to 1,800.
- Five slips, made in a copy, left all 107 claims proved: wiping the sketchbook before each round is
  saved, finding no round readable in a damaged one, keeping the old chart for the next animal,
  marking a true bone as the heap falls, and marking one in the heap from the saved sketchbook. The
  tests weren't run on them. Marking one in the heap from the animal itself was refused.
