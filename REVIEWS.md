# Reviews

The owner has answered all nine questions below, in the ticket "One slip shouldn't cost so much".
Questions 1 to 3 of the first review, and 1 and 2 of the second, led to changes. The others are
settled as built. README.md has the rules as they now stand.

## 2027-01-08, after Undo (92ef233)

**No bug found.**

### What was tried

All in Chromium, apart from the second item. Nobody listened to the sound.

- 36 random nights through the page, with 2,160 picks, Undos, presses of "Put them back" and uneven
  waits, against a separate model. The buttons, each dawn's courtyard, every line of each morning,
  its length and the scrapbook's count all agreed. That met 48 of the 50 stories.
- 60,000 random presses and frames on the rules. No press moved a block, and no two middles came
  closer than 215 units, where 214 is allowed.
- Double clicks and taps on "Skip to night", quick taps on Undo, Undo by keyboard, a pinch, skipping
  a paused morning, and opening the scrapbook while a dawn waits.
- A saved scrapbook that's cut short, has a story twice or has an impossible one, and full storage.
- 19 window sizes, by night and with the longest caption, and the night half of the ticket's case 8
  by touch.

### For the owner to decide

1. **Should "Put them back" call off a waiting dawn, as a pick and Undo do?** Swap Tomato Towers and
   Plum Mansions, then Rose Villa and Bluebell Court. While the second pair walks, press "Bring the
   dawn", and then slip on "Put them back" beside it. Unless you press Undo in the next 12 s, dawn
   comes on the original courtyard, and the arrangement is gone, since Undo is off the next night.
   The claim about Undo leaves this case out.
2. **Should the buttons take no presses for a moment after "Skip to night" too?** At 375 by 667,
   "Put them back" appears under the left 40% of that button. The second half of a double tap is
   dropped, but a second tap 0.55 s after the first sent the blocks home. Undo brings them back.
3. **Should the page offer a way back to a scrapbook that it can't read?** One impossible story
   makes it show "0 of 50". The old text is set aside, as README.md says, but the page can't
   restore the good stories in it.
4. **Should a night's arrangement outlast a reload?** It doesn't, as README.md says, and a night now
   takes some planning.
5. **Does the smallest phone matter?** At 320 by 454, the night's list has 138 px, and its two
   tallest neighboring lines need 163. The seven larger upright sizes had room for any two.

## 2027-01-08, a second look, away from the night's buttons (5d5c699)

**No bug found.** The five questions above still stand.

### What was tried

All on the built page, in Chromium.

- All 120 orders of the ring, each turned a random way, against a separate model. Every favor's and
  knock-on's receiver agreed, and so did the time of nightfall.
- Filling the scrapbook by its own clues. Each of the 19 that were followed led to its story, and
  they reached 50 of 50. All fifty pictures were compared with their captions by eye.
- Two tabs playing different mornings at once, which lost no story, and storage that's blocked.
- 782 taps across the picture on a scrolled phone. Their map matched the blocks as they're drawn.
- Five fingers, a pinch down to one point, huge wheel turns, the other mouse buttons, a drag that
  ends over the list, and windows from 1 by 1 to 3840 by 2160. Nothing stopped the play.
- The sound of a night and a morning of four knock-ons, rendered and measured. Each launch and
  landing sounds on time, and the peak is 0.22 of full scale. Still nobody has listened to it.
- A morning in real time, and at 30, 144 and 240 frames a second. Night fell at 47 s in each.
- Opening the scrapbook and switching the sound 45 times, with no leak to speak of.
- Escape with the focus in six places, Shift+Tab under the phone's picture, dark mode, forced colors,
  and text at 150%.

### For the owner to decide

None of these loses anything.

1. **Should the scrapbook's Close button stay in sight?** It scrolls away with the tabs. At 375 by
   667 the full page of knock-ons is 5,663 px long, so Close is about eight screens up from its end.
2. **Should two quick presses of Enter on "Skip to night" count as one, as a double click does?**
   With 0.12 s between them, the second brings the dawn, and the morning starts again.
3. **Should "Drag to turn the courtyard" go away once it has been read?** At 375 by 667, in the first
   night's own shot, it covers part of the word on the pancake's arrow.
4. **Should the notice that saving failed keep clear of the buttons?** With storage blocked, at 1280
   by 800, it covers the caption's end, Pause and most of "Skip to night". Once it's dismissed, it
   stays away.
