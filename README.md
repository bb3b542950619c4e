# Same Window, Wrong Neighbor

This page is a toy to watch and meddle with. Six leaning apartment blocks stand round a courtyard,
and their residents do each other the same six favors every morning with their eyes shut. You swap
the blocks by night, and at dawn the favors reach the wrong people.

There are fifty stories to find. Thirty belong to the favors: six are ordinary, 21 are mishaps, and
in three of them two lonely people get a better morning. The other twenty are knock-ons, in which a
mishap flies on to another neighbor.

## Run it

Run this in the project's folder, and open the address that it prints.

```sh
stet run --watch
```

The page is written in Stet, whose pages are experimental, and it has been tried only in Chromium.

## Send the coffee into the trombone

1. Watch the first morning, in which Mrs. Bellini pours the coffee into Mr. Grunt's cup. Night falls
   after 47 seconds, or when you press "Skip to night".
2. Pick Mustard House and then Rose Villa, in the picture or in the list. They tiptoe round each
   other and change places.
3. Press "Bring the dawn". Six seconds into the morning, the caption says "The coffee goes into the
   trombone. Otis plays a B flat, with two sugars."
4. The next night, press "Put them back" and bring the dawn. The coffee goes into the cup again.

Then try swaps of your own. At night, arrows on the lawn show which way each favor will go, and Undo
takes back a slip. In the morning, you can press a line in the list to wind to it. Drag to turn the
courtyard, and pinch or scroll to zoom. The scrapbook has a picture of each story that you've
watched, and a clue to the others.

## What's proved, and what's only tested

The proofs cover the rules. The drawing, the controls and saving are only tested. These two commands
check it all, in about ten minutes.

```sh
stet prove --thorough
stet test --thorough --scripts
```

Distances below are in the picture's own units. A head is 36 across, and each block keeps within a
circle on the ground that's 214 across.

**Residents keep their floor and direction, and reach whatever is really there.**

- *Proved:* In every arrangement, a favor reaches exactly the resident who faces the sender, on the
  same floor, in the next block on the sender's side. There always is one, with a story to tell, and
  nobody gets two favors.
- *Only tested:* On every lot, each resident is drawn at an open window on their own floor and wall,
  or on their own roof. Each of the thirty favors is drawn landing within 6 units of the part that
  its story names, on every lot and from twelve sides, and the cat gets there on its plank. Only the
  receiver is cued to react, and the caption names them.

**They keep their timing.**

- *Proved:* In every arrangement, the first favor lands at 6 s by the morning's clock, and each of
  the others 6.5 s after the one before. No block walks or changes its lot in a morning. Time can't
  pass until a frame has come, and then passes by at most 250 ms, so below four frames a second the
  whole play slows down. That last proof rests on Stet's experimental model of pages.
- *Only tested:* Time passes just once a frame. Seen head on, each favor is drawn clear of the part
  that it will hit until its last second, is still on its way 0.3 s before its time, and has arrived
  at it.

**A knock-on follows its mishap, and reaches whoever is one block further on.**

- *Proved:* In every arrangement, a knock-on happens exactly when its favor reaches the one that sets
  it off. It reaches exactly the resident who faces that favor's sender, on the same floor, two lots
  along, and there's a story to tell. It has 8 seconds to itself, after every favor and in the favors'
  order, and lands halfway through them. Each puts off the night by 8 seconds, and no favor's turn
  moves. Nobody gets both a favor and a knock-on, except that the waltz can follow the kiss.
- *Only tested:* The right five mishaps set one off, and each story has the right stamp. Each is drawn
  swelling, and then gone from where it was. Its course keeps clear of every block, and the camera
  keeps it in sight. It's drawn touching its receiver as it lands, on every lot and from twelve sides,
  and only that receiver is cued to react. The lipstick stays on whoever the kiss reached. Winding
  back and nightfall undo the cat's flight in the picture.

**Blocks never pass through each other.**

- *Proved:* No two blocks' circles ever overlap, and no block is lost or on two lots. A walker gets up
  on its old lot, never goes back along its route, and sits down on its new one. Undo can call it off
  only while it's still on the old one. No press makes a block jump. Even in the slowest frame, no
  block moves as far as its circle is wide, so two can't trade places between frames.
- *Only tested:* The walls and roofs are drawn inside those circles, give or take the marker's wobble,
  and a walker turns, leans and lifts without a jump.

**Putting them back restores the morning.**

- *Proved:* A swap moves just its two blocks, and doing it twice changes nothing. Picking a pair adds
  just that swap to the night's plan, "Put them back" makes the plan the original courtyard, and
  nothing else but Undo changes it. Each of the three calls off a waiting dawn, so dawn comes only on
  the courtyard that was planned when it was last asked for. Once it's asked for and left alone, dawn
  does come, however uneven the frames are. So the morning after "Put them back" has the same favors
  as the first, at the same times, and no knock-on.
- *Only tested:* The picture is the same too, going by twelve of its pixels. That's with less motion,
  since the clouds and the quiver of the lines otherwise go on from day to day.

**Undo takes back one step, and only tonight's.** A *step* is picking a pair, or pressing "Put them
back".

- *Proved:* After a step and its Undo, dawn comes on the same courtyard as if neither had happened,
  however far the blocks had walked in between. Each press takes back just the latest step that still
  stands, and never one from an earlier night. With a lone block awake, it only lets that sleep. It's
  off just when a press would do nothing. If the step is the last pair in line, and that isn't yet on
  its feet, it leaves the line and the others keep their turns.
- *Only tested:* The blocks otherwise go back by the fewest swaps, and the scrapbook is left alone.

**The morning's list and the scrapbook tell what you've seen.**

- *Proved:* A story counts as seen just when it lands that morning. A knock-on is listed just when its
  mishap has been seen or its turn has begun. Adding stories to the scrapbook adds no others and loses
  none. A knock-on's clue gives nothing away until its mishap is in the scrapbook.
- *Only tested:* A saved story that can't be read never costs another that can, on generated mixtures
  of good and bad ones. That a saved story could have happened is checked as the scrapbook is read.

Tests that go through the page check that each control calls the right rule, and check the lists,
the layouts and saving. They follow one favor and one knock-on to the canvas's pixels. That a cry
touches no face is tested in all 120 orders of the ring. Whether the drawings look like what they're
meant to be was checked by eye. Tests turn the sound on and off, and the favors' level was measured
once by hand, but nobody has listened to it.

## The fine rules

These add to the rules above.

### The courtyard and the camera

- The blocks stand in a ring and always face its middle, so a resident's *direction* is the left or
  right wall of their own block, and not a compass point. Moving the whole ring along therefore
  changes nobody's morning.
- A favor or a knock-on that's sent over a short block reaches whatever is on its roof.
- The arrow keys, + and - turn and zoom the picture while it has the focus. Left alone, the camera
  follows the action. Once you've taken hold of it, it's given back by "Follow the action", a line of
  the morning's list, "Skip to night" or a dawn, but not by a morning that runs out.
- In the camera's own shots, a cry's speech bubble hides nobody's face. Figures are flat, so if you
  turn an alley end on they overlap, and a hidden resident's cry shows over the block in front.
- Sound is off until you turn it on. If your device asks for less motion, the lines don't quiver and
  the camera cuts between shots.

### The night

- A block that's awake without a partner goes back to sleep at a second tap, a tap on the sky, Escape,
  Undo or "Bring the dawn".
- Pairs that you pick during a walk wait their turn, and the dawn waits for all the walkers.
- Picking another block, "Put them back" and Undo each call off a waiting dawn. It then stays night
  until you ask again, even if you undo the step that called it off. Escape and a tap on the sky leave
  it waiting.
- An Undo isn't a step, and there's no redo. Its button is off unless there's a step to take back or
  a lone block awake, even if a dawn is waiting.
- After an Undo, a pair that's no longer wanted goes back to sleep if it's waiting its turn, or still
  getting to its feet. Once it's on its feet it finishes its walk first, since no walker turns round.
  Pairs that are in line ahead of an undone one keep their turns. Otherwise the blocks go back by the
  fewest swaps, which needn't be the pairs that you picked.
- The buttons below the picture change as night falls or dawn breaks, so for 0.6 s they take no
  presses, even if you skipped to night yourself. Blocks can be picked meanwhile.

### Knock-ons

Five mishaps build up through the morning, and then set off a knock-on. The camera stays with the
favors meanwhile, so turn the courtyard to watch one swell.

| Mishap | Knock-on |
|-|-|
| The coffee reaches the goldfish. | Gerald shoots out of his bowl. |
| The cat reaches the weathercock. | The cat is flung off. |
| The shave reaches the trombone. | One enormous soap bubble floats away. |
| The pancake reaches the gramophone. | The waltz drifts off. |
| The hat reaches the chimney. | The sooty hat pops like a cork. |

- A knock-on goes over or round the block that it leaves. It never sets off another, and its receiver
  keeps the marks of any favor.
- Knock-ons follow the hat's turn, at 7:30, 7:35 and so on, and the closing caption counts them apart
  from the favors.
- Winding back undoes a knock-on in the picture, and winding past its mishap doesn't prevent it.
- Its line in the list names the receiver after the landing, and stays if you wind back. A turn that
  you wind clean past hasn't begun, so it adds no line.

### The scrapbook

- The scrapbook keeps a story when it's seen to land, and has a separate page for the knock-ons.
- A knock-on's clue names no block. Once the mishap is in the scrapbook, the clue names that and the
  receiver. The three hints about the lonely go by favors alone.
- The play waits while the scrapbook is open, and so do any walkers.
- The scrapbook is kept in the browser. The courtyard isn't, so every visit begins with an ordinary
  morning.
- A saved story that can't be read, or couldn't have happened, is left out, and the others are kept.
  If the list of favors or of knock-ons isn't a list, the other's stories are still kept. Text that
  isn't a scrapbook at all, as when it's cut short or names "kept" twice, gives an empty one.
- After any of that damage, the open scrapbook says "Some saved stories couldn't be read." for the
  rest of that visit. The old text is set aside whole before anything is saved over it, and is never
  read back. It goes under "scrapbook.unread", or "scrapbook.unread.2" and so on if that's taken.
- JSON with only unknown fields, such as `{"foo":1}`, gives an empty scrapbook without that sentence.
  At the next save, its text is copied to "scrapbook.replaced".

### Small screens

- A phone that's held sideways shows the courtyard, the caption and its buttons without scrolling.
- On an upright phone they stay in sight as the list scrolls, and the picture shrinks to leave room
  for two of its lines. On the very shortest, under 510 px, there may be room for only one, as there
  is at 320 by 454.
- The scrapbook's Close button stays in sight however far a page is scrolled. At 568 by 320, a
  scrapbook picture is taller than its dialog, so it can't be seen whole.

## Where things are, in site/src

| Files | What they hold |
|-|-|
| rules/ | These are the courtyard, the cast, the stories, the knock-ons and their sequels, the walk, the round of days and the scrapbook, with their claims. damage.stet salvages a saved scrapbook. clearance, motion and dawn are there only for the proofs. |
| marker/ | This makes wobbly lines, scribbles and hand lettering, and paints them on a canvas. |
| picture/ | scene.stet puts together the camera, the sky, the ground and the blocks. morning.stet adds the residents and their favors, flights.stet the knock-ons, and cries.stet the speech bubbles. |
| figures/, favors/, flyers/ | These draw those who wait at their windows, the six favors with their senders, and the five knock-ons once they have flown. figures/spots.stet says where things land and set off. |
| sound/ | This has the notes, and the speaker that plays them. |
| show.stet, viewpoint.stet, saving.stet | These hold the page's state, which is the play, the camera and the saved scrapbook. The other .stet files beside them are its views. |
| *.tests | Most test the file of the same name, and layout.tests tries the page on different screens. The page's tests share helpers.tests, and the picture's share picture/helpers.tests and picture/measures.tests. |

Of Stet's own parts, the page uses the look, icons, widgets/dialog, widgets/tabs and extra/gestures.
It leaves these:

- extra/zoomable pans and zooms a flat picture, and this one has to turn.
- extra/sortable shifts rows along, where a swap has to leave the other blocks alone.
- extra/data_table has no table to show. The two lists are just a few buttons each.
- widgets/shortcuts has no commands to list. The only keys are the camera's, which come from
  extra/gestures, and Escape.
