# Reviews

## 2027-01-09, of 774e3c7

One bug, in dragging. None was found in the replays, the judge, the counts, the help or the stars.

### Bug: dragging one passenger changes another's trip, if several share a tick

**Input.** In building 8 (`?case=8`), stage four passengers at tick 2: Bea from 7, Cal from 6, Dot
from 5 and Eli from 4, all to floor 1. Press the middle of Cal's blue arrowhead, and drag it up to
floor 3.

**Right answer.** Cal goes from 6 to 3, and nobody else changes. His arrowhead is what shows under
the pointer, and the timeline's own hint is "Drag a passenger or an arrowhead to move it." README.md
also says that staging one passenger leaves the others' trips alone.

**What it did.** Cal still goes from 6 to 1, and Dot now goes from 5 to 3. It's the same with a mouse
at 1280 by 800 and a finger at 390 by 760. Undo puts Dot back.

- The middle of Bea's arrowhead moves Cal, and Dot's moves Eli. Of what shows of each of the first
  three arrowheads, 78% takes hold of someone else. With three such passengers it's 38% of the first
  two, and with six it's 95% or more of the first five.
- A passenger's own badge does it too. At tick 2, stage Bea from 3 to 5, Cal from 6 to 3, Dot from 1
  to 2 and Eli from 7 to 6. Drag the middle of Bea's letter B to tick 6 on floor 2. Bea should call
  at tick 6, from 2 to 5. She stays as she was, and Cal now goes from 6 to 2.

### For the owner to decide

Each of these was seen. All but the last two are limits that README.md names.

- **One damaged building hides the progress in all of them.** With building 1 solved, and a saved
  trip from 3 to 3 in building 2, every building starts afresh. The page says so and keeps the old
  text, but gives a player no way to get it back.
- **A suggestion can lose passengers for good.** Stage some without watching them, take a suggestion
  and reload: Undo doesn't bring them back. "How to play" says "Undo brings yours back", with no limit.
- **The inspector passes over evidence that the notebook shows.** In building 1, watch the opening
  passengers, and submit "Jade first" and "The lobby". The entry says "Parts at tick 11", and the
  rejection still brings a fresh schedule. This is README.md's open question.
- **Undo reaches back only 100 steps,** and each arrow key in a field is one. After "Clear", "Add a
  passenger" and 100 arrow keys, the cleared passengers can't be brought back. Nothing says so.
- **An open rejection can name an erased experiment.** If another tab starts the case over, it still
  says "Experiment 1 in your notebook", over an empty notebook. It does say that the cards changed.

### What was tried

- A separate model of the controller and the judge, on every pair of the 1,536 policies. No wrong
  theory was accepted, and every rejection had a car on the wrong floor by tick 8.
- About 2,800 random steps by mouse and keys, in two tabs of the built site in Chromium, over six
  stories and random towers. After each, the towers, counts, crossings and notebook matched that
  model, and the stars matched the save. So did 230 rejections, 193 of them from the notebook.
- A search for long waits, which found 62 ticks where README.md had 58. In tower 2210, stage these
  as (tick, from, to): (1, 7, 1), (8, 6, 1), (11, 1, 7), (7, 7, 3), (1, 5, 1) and (8, 2, 7). Fay waits
  62 ticks, and is delivered. The longest replay found had 76 ticks, against the proved 115.
- Double clicks and taps, a held Enter, keys behind a dialog, odd addresses, Back during a run, coming
  back to a page whose save had changed, full storage, and wordy rejections on a phone.
- A notebook of 1,000 experiments, which loaded in 1.3 s. Each step tried took under a second.
