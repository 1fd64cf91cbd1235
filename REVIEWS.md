# Reviews

## 2027-01-09, of 774e3c7

One bug, in dragging. None was found in the replays, the judge, the counts, the help or the stars.

### Bug: dragging one passenger changes another's trip, if several share a tick

**Input.** In building 8 (`?case=8`), stage four passengers at tick 2: Bea from 7, Cal from 6, Dot
from 5 and Eli from 4, all to floor 1. Press the middle of Cal's blue arrowhead, and drag it up to
floor 3.

**Right answer.** Cal goes from 6 to 3, and nobody else changes. His arrowhead is what shows under
the pointer, and the timeline's own hint is "Drag a passenger or an arrowhead to move it." README.md
also says that staging one passenger leaves the others' trips alone.

**What it did.** Cal still goes from 6 to 1, and Dot now goes from 5 to 3. It's the same with a mouse
at 1280 by 800 and a finger at 390 by 760. Undo puts Dot back.

- The middle of Bea's arrowhead moves Cal, and Dot's moves Eli. Of what shows of each of the first
  three arrowheads, 78% takes hold of someone else. With three such passengers it's 38% of the first
  two, and with six it's 95% or more of the first five.
- A passenger's own badge does it too. At tick 2, stage Bea from 3 to 5, Cal from 6 to 3, Dot from 1
  to 2 and Eli from 7 to 6. Drag the middle of Bea's letter B to tick 6 on floor 2. Bea should call
  at tick 6, from 2 to 5. She stays as she was, and Cal now goes from 6 to 2.

### For the owner to decide

Each of these was seen. All but the last two are limits that README.md names.

- **One damaged building hides the progress in all of them.** With building 1 solved, and a saved
  trip from 3 to 3 in building 2, every building starts afresh. The page says so and keeps the old
  text, but gives a player no way to get it back.
- **A suggestion can lose passengers for good.** Stage some without watching them, take a suggestion
  and reload: Undo doesn't bring them back. "How to play" says "Undo brings yours back", with no limit.
- **The inspector passes over evidence that the notebook shows.** In building 1, watch the opening
  passengers, and submit "Jade first" and "The lobby". The entry says "Parts at tick 11", and the
  rejection still brings a fresh schedule. This is README.md's open question.
- **Undo reaches back only 100 steps,** and each arrow key in a field is one. After "Clear", "Add a
  passenger" and 100 arrow keys, the cleared passengers can't be brought back. Nothing says so.
- **An open rejection can name an erased experiment.** If another tab starts the case over, it still
  says "Experiment 1 in your notebook", over an empty notebook. It does say that the cards changed.

### What was tried

- A separate model of the controller and the judge, on every pair of the 1,536 policies. No wrong
  theory was accepted, and every rejection had a car on the wrong floor by tick 8.
- About 2,800 random steps by mouse and keys, in two tabs of the built site in Chromium, over six
  stories and random towers. After each, the towers, counts, crossings and notebook matched that
  model, and the stars matched the save. So did 230 rejections, 193 of them from the notebook.
- A search for long waits, which found 62 ticks where README.md had 58. In tower 2210, stage these
  as (tick, from, to): (1, 7, 1), (8, 6, 1), (11, 1, 7), (7, 7, 3), (1, 5, 1) and (8, 2, 7). Fay waits
  62 ticks, and is delivered. The longest replay found had 76 ticks, against the proved 115.
- Double clicks and taps, a held Enter, keys behind a dialog, odd addresses, Back during a run, coming
  back to a page whose save had changed, full storage, and wordy rejections on a phone.
- A notebook of 1,000 experiments, which loaded in 1.3 s. Each step tried took under a second.

## 2027-01-09, of dfaf414

A second look at the same code, in the places that the review above left out. It found two small
bugs, in saving and in typing a tick. The drag bug above is still open, and is worse than either.

### Bug: an experiment is lost if two hidden tabs finish their replays in the same second

**Input.** With nothing saved, open building 1 in one tab and building 2 in another. Press "Run" in
the first, and four to five seconds later in the second. Look at a third tab for 16 seconds, and
then go back to each.

**Right answer.** Each notebook has its experiment, and building 2 says "6 of 8 policies fit".
README.md says that the notebook keeps each schedule that's watched to the end, and both do if the
presses are 3 or 6 seconds apart.

**What it did.** In 4 of 10 tries, building 2 stood at its last tick, 10, with an empty notebook and
"8 of 8 policies fit". The save had nothing for building 2. The player has to run it again.

With two windows in view, saves a millisecond apart or less lost one of the two in 3 of 4 tries, and
none of 15 was lost at 2 to 101 ms. So it takes the hidden tabs for a player to meet this.

### Bug: typing 1 or 11 as a passenger's tick can give tick 10

**Input.** In building 1, with its opening passengers, put the focus on Cal's tick, which is 2, and
type 1. Then put it on Bea's, which is 0, and type 11.

**Right answer.** Cal calls at tick 1 and Bea at tick 11. README.md says that in a passenger's closed
field "digits set the field".

**What it did.** Both call at tick 10. Typing 1 also gave 10 from ticks 1 and 5, and 11 from tick 10.
It gave 1 only from tick 0, of those tried. Typing 3 or 10 worked. The field does show the wrong tick.

### For the owner to decide

Each of these was seen.

- **On a phone, "Next building" doesn't show the next building.** At 390 by 760, solve building 1 and
  press it. The page stays scrolled to the cards, with the new name, complaint, towers and timeline
  all above the screen. Nothing in sight says which building this is.
- **On a phone held sideways, a rejection opens scrolled to its end.** At 844 by 390, "Rejected",
  "Experiment 1 in your notebook already rules this theory out." and the passengers are out of sight.
  "Watch it happen" then shows the towers without their captions, the tick or the sentence.
- **A car keeps its direction if a call comes just as its last passenger gets out.** In building 4,
  stage Bea from 2 to 3, and at tick 3 Cal from 2 to 1 and Dot from 4 to 7. Amber empties at tick 3
  and goes on up. With the calls at tick 4 it goes down. "A car with no stops forgets its direction"
  can be read either way, and a player who reads it the other way could blame the wrong card.
- **Three buttons drop the focus:** "Clear", the "Add a passenger" that adds the sixth, and "Next
  building". After the first two, the shortcuts were tried and still work.
- **In a light high-contrast theme,** Dot's arrow and wait, and the current tick's number, are nearly
  white on white. The timeline's key loses its marks for "doors open" and "your theory".
- **On a touch screen 320 wide,** the tick slider runs 22 pixels off the page.

### What was tried

All of it was in the built site in Chromium, with touch and high contrast emulated.

- 60 random schedules in random towers, a tick at a time, for 1,284 ticks. The commentary, each
  passenger's line in the form, the slider, and the timeline's waits, paths and stops always agreed
  with the real tower. No experiment was kept before everyone was delivered.
- Back and Forward after editing fields, with and without the browser's page cache, and with another
  tab's edit in between. Back under a rejection and under "Start this case over?". No old value came
  back, and no dialog outlived its building.
- Drags that end off the timeline or outside the window, a right click or Undo during a drag, and a
  swipe or "How to play" over a half-placed passenger. Shortcuts with Caps Lock and a shifted ".".
- A rejection and its replay at 11 sizes, from 320 by 568 to 1920 by 1080.
- A browser that refuses storage altogether. The page says so, and a case can still be solved.
