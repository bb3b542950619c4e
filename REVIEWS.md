# Reviews

## 2027-01-08, after Undo (92ef233)

**No bug found.**

### What was tried

All in Chromium, apart from the second item. Nobody listened to the sound.

- 36 random nights through the page, with 2,160 picks, Undos, presses of "Put them back" and uneven
  waits, against a separate model. The buttons, each dawn's courtyard, every line of each morning,
  its length and the scrapbook's count all agreed. That met 48 of the 50 stories.
- 60,000 random presses and frames on the rules. No press moved a block, and no two middles came
  closer than 215 units, where 214 is allowed.
- Double clicks and taps on "Skip to night", quick taps on Undo, Undo by keyboard, a pinch, skipping
  a paused morning, and opening the scrapbook while a dawn waits.
- A saved scrapbook that's cut short, has a story twice or has an impossible one, and full storage.
- 19 window sizes, by night and with the longest caption, and the night half of the ticket's case 8
  by touch.

### For the owner to decide

1. **Should "Put them back" call off a waiting dawn, as a pick and Undo do?** Swap Tomato Towers and
   Plum Mansions, then Rose Villa and Bluebell Court. While the second pair walks, press "Bring the
   dawn", and then slip on "Put them back" beside it. Unless you press Undo in the next 12 s, dawn
   comes on the original courtyard, and the arrangement is gone, since Undo is off the next night.
   The claim about Undo leaves this case out.
2. **Should the buttons take no presses for a moment after "Skip to night" too?** At 375 by 667,
   "Put them back" appears under the left 40% of that button. The second half of a double tap is
   dropped, but a second tap 0.55 s after the first sent the blocks home. Undo brings them back.
3. **Should the page offer a way back to a scrapbook that it can't read?** One impossible story
   makes it show "0 of 50". The old text is set aside, as README.md says, but the page can't
   restore the good stories in it.
4. **Should a night's arrangement outlast a reload?** It doesn't, as README.md says, and a night now
   takes some planning.
5. **Does the smallest phone matter?** At 320 by 454, the night's list has 138 px, and its two
   tallest neighboring lines need 163. The seven larger upright sizes had room for any two.
