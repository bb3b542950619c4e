# Same Window, Wrong Neighbor

Six leaning apartment blocks stand round a courtyard, and their residents do each other the same six
favors every morning with their eyes shut. Swap the blocks by night, and at dawn the coffee goes into
a trombone. There are fifty stories to find. Thirty are the favors': six ordinary ones, 21 mishaps,
and three in which two lonely people get a better morning. The other twenty are knock-ons.

It's written in Stet, whose pages are experimental, and has been tried only in Chromium. Run it with
`stet run --watch`, and open the address that's printed.

## How to use it

- **Drag** to turn the courtyard, and pinch or scroll to zoom. The arrow keys, + and - do the same
  while the picture has the focus. Left alone, the camera follows the action.
- **In the morning,** press a line in the list to wind to it, or skip to night.
- **At night,** tap two blocks, or pick them from the list. Arrows on the lawn show which way each
  favor will go. A second tap, a tap on the sky or Escape lets a block go back to sleep. Pairs that
  you pick during a walk wait their turn. Then bring the dawn, which waits for the walkers, and is
  called off if you pick another block, or press "Put them back" or Undo. It then stays night until
  you ask again.
- The buttons below the picture change as night falls or dawn breaks, so for 0.6 s they take no
  presses, even if you skipped to night yourself. Blocks can be picked meanwhile.
- **The scrapbook** has a picture of each story that you've watched, and a clue to the others. It's
  kept in the browser. The courtyard isn't, so every visit begins with an ordinary morning. Its
  Close button stays in sight however far a page is scrolled.
- **A saved story that can't be read,** or couldn't have happened, is left out, and the others are
  kept. Text that isn't a scrapbook at all, as when it's cut short, gives an empty one. Either way,
  the open scrapbook says so for the rest of that visit, and the old text is set aside whole before
  anything is saved over it. That's under "scrapbook.unread", or "scrapbook.unread.2" and so on if
  that's taken, and it's never read back.
- Sound is off until you turn it on. If your device asks for less motion, the lines don't quiver and
  the camera cuts between shots.

The blocks stand in a ring and always face its middle, so a resident's *direction* is the left or
right wall of their own block, and not a compass point. Moving the whole ring along therefore changes
nobody's morning. A favor that's sent over a short block reaches whatever is on its roof.

In the camera's own shots, a cry's speech bubble hides nobody's face. Figures are flat, so if you turn
an alley end on they overlap, and a hidden resident's cry shows over the block in front. A phone
that's held sideways shows the courtyard, the caption and its buttons without scrolling. On an upright
one they stay in sight as the list scrolls, and the picture shrinks to leave room for two of its lines.
On the very shortest, under 510 px, there may be room for only one, as there is at 320 by 454.

## Undo

A *step* is picking a pair, or pressing "Put them back". Undo takes back tonight's latest step that
still stands, so that dawn would come on the courtyard that was planned just before it.

- **How far.** Each press takes back one more step, as far as nightfall and never into an earlier
  night. An Undo isn't a step, and there's no redo. It leaves the scrapbook alone.
- **A block that's awake without a partner** goes back to sleep, and that press does nothing else.
- **Who walks.** A pair that's no longer wanted goes back to sleep if it's waiting its turn, or still
  getting to its feet. Once it's on its feet it finishes its walk first, since no walker turns round.
  Pairs that are in line ahead of an undone one keep their turns. Otherwise the blocks go back by the
  fewest swaps, which needn't be the pairs that you picked.
- **A dawn that's waiting** is called off. One that the step itself called off isn't asked for again.
- **The button** is off unless there's a step to take back or a lone block awake, even if a dawn is
  waiting.

## Knock-ons

Five mishaps build up through the morning, and then set off a knock-on. The camera stays with the
favors meanwhile, so turn the courtyard to watch one swell.

| Mishap | Knock-on |
|-|-|
| Coffee to the goldfish | Gerald shoots out of his bowl |
| Cat to the weathercock | The cat is flung off |
| Shave to the trombone | One enormous soap bubble floats away |
| Pancake to the gramophone | The waltz drifts off |
| Hat to the chimney | The sooty hat pops like a cork |

- **Where.** It carries on one block further in its favor's direction, over or round the block that
  it leaves, to whoever faces it on the same floor or roof. It's then gone from where it was. It never
  sets off another, and its receiver keeps the marks of any favor.
- **When.** Knock-ons follow the hat's turn, in their favors' order, at 7:30, 7:35 and so on. Each has
  a turn of 8 seconds, and lands halfway through it. The closing caption then counts them apart from
  the favors. Winding back undoes one in the picture, and winding past its mishap doesn't prevent it.
- **The list** gains its line once its mishap has been seen to land that morning, or its own turn
  begins, and names the receiver after the landing. The line stays if you wind back. A turn that you
  wind clean past hasn't begun.
- **The scrapbook** keeps it when it's seen to land, on a page for knock-ons. Its clue names no block.
  It gives nothing away until the mishap is in the scrapbook, and then names that and the receiver.
  The three hints about the lonely go by favors alone.

## The rules that it keeps

The proofs cover the rules, and not the drawing, the controls or saving, which are only tested.
Distances are in the picture's own units. A head is 36 across, and each block keeps within a circle
on the ground that's 214 across.

**Residents keep their floor and direction, and reach whatever is really there.**

- *Proved:* in every arrangement, a favor reaches exactly the resident who faces the sender, on the
  same floor, in the next block on the sender's side. There always is one, with a story to tell, and
  nobody gets two favors.
- *Only tested:* on every lot, each resident is drawn at an open window on their own floor and wall,
  or on their own roof. Each of the thirty favors is drawn landing within 6 units of the part that
  its story names, on every lot and from twelve sides, and the cat gets there on its plank. Only the
  receiver is cued to react, and the caption names them.

**They keep their timing.**

- *Proved:* in every arrangement, the first favor lands at 6 s by the morning's clock, and each of
  the others 6.5 s after the one before. No block walks or changes its lot in a morning. The clock
  moves on by at most 250 ms at once, so below four frames a second the whole play slows down.
- *Only tested:* seen head on, each favor is drawn clear of the part that it will hit until its last
  second, is still on its way 0.3 s before its time, and has arrived at it.

**A knock-on follows its mishap, and reaches whoever is one block further on.**

- *Proved:* in every arrangement, a knock-on happens exactly when its favor reaches the one that sets
  it off. It reaches exactly the resident who faces that favor's sender, on the same floor, two lots
  along, and there's a story to tell. It has 8 seconds to itself, after every favor and in the favors'
  order, and lands halfway through them. Each puts off the night by 8 seconds, and no favor's turn
  moves. Nobody gets both a favor and a knock-on, except that the waltz can follow the kiss.
- *Only tested:* which five mishaps they are, and how each story is stamped. Each is drawn swelling,
  and then gone from where it was. Its course keeps clear of every block, and the camera keeps it in
  sight. It's drawn touching its receiver as it lands, on every lot and from twelve sides, and only
  that receiver is cued to react. The lipstick stays on whoever the kiss reached. Winding back and
  nightfall undo the cat's flight in the picture.

**Blocks never pass through each other.**

- *Proved:* no two blocks' circles ever overlap, and no block is lost or on two lots. A walker gets up
  on its old lot, never goes back along its route, and sits down on its new one. Undo can call it off
  only while it's still on the old one. No press makes a block jump. Even in the slowest frame, no
  block moves as far as its circle is wide, so two can't trade places between frames.
- *Only tested:* that the walls and roofs are drawn inside those circles, give or take the marker's
  wobble, and that a walker turns, leans and lifts without a jump.

**Putting them back restores the morning.**

- *Proved:* a swap moves just its two blocks, and doing it twice changes nothing. Picking a pair adds
  just that swap to the night's plan, "Put them back" makes the plan the original courtyard, and
  nothing else but Undo changes it. Each of the three calls off a waiting dawn, so dawn comes only on
  the courtyard that was planned when it was last asked for. Once it's asked for and left alone, dawn
  does come, however uneven the frames are. So the morning after "Put them back" has the same favors
  as the first, at the same times, and no knock-on.
- *Only tested:* that the picture is the same too, by twelve of its pixels. That's with less motion,
  since the clouds and the quiver of the lines otherwise go on from day to day.

**Undo takes back one step, and only tonight's.**

- *Proved:* after a step and its Undo, dawn comes on the same courtyard as if neither had happened,
  however far the blocks had walked in between. Each press takes back just the latest step, and never
  one from an earlier night. With a lone block awake, it only lets that sleep. It calls off a waiting
  dawn, and it's off just when a press would do nothing. If the step is the last pair in line, and
  that isn't yet on its feet, it leaves the line and the others keep their turns.
- *Only tested:* that the blocks otherwise go back by the fewest swaps, and that the scrapbook is left
  alone.

**The morning's list and the scrapbook tell what you've seen.**

- *Proved:* a story counts as seen just when it lands that morning. A knock-on is listed just when its
  mishap has been seen or its turn has begun. Adding stories to the scrapbook adds no others and loses
  none. A knock-on's clue gives nothing away until its mishap is in the scrapbook.
- *Only tested:* that a saved story that can't be read never costs another that can, on generated
  mixtures of good and bad ones.

It's also proved that time can't pass until a frame has come. That and the limit of 250 ms rest on
Stet's experimental model of pages. That time passes just once a frame is only tested.

That each control calls the right rule is tested through the page, as are the lists, the layouts and
saving. One favor and one knock-on are followed to the canvas's pixels. That a cry touches no face is
tested in all 120 orders of the ring. Whether the drawings look like what they're meant to be was
checked by eye. Tests turn the sound on and off, and the favors' level was measured once by hand, but
nobody has listened to it. That a saved story could have happened is checked at run time, as the
scrapbook is read.

To check it all, run `stet prove --thorough` and `stet test --thorough --scripts`.

## Where things are, in site/src

| | |
|-|-|
| rules/ | The courtyard, the cast, the stories, the knock-ons and their sequels, the walk and the round of days, with their claims. clearance, motion and dawn are there only for the proofs |
| marker/ | Wobbly lines, scribbles and hand lettering, and painting them on a canvas |
| picture/ | The camera, the sky, the ground and the blocks, put together in scene.stet |
| figures/, favors/, flyers/ | Those who wait at their windows, the six favors with their senders, and the five knock-ons once they have flown |
| sound/ | The notes, and the speaker that plays them |
| show.stet, viewpoint.stet | The page's state. The other files beside them are its views |

Of Stet's own parts, it uses the look, icons, widgets/dialog, widgets/tabs and extra/gestures. It
leaves these:

- extra/zoomable pans and zooms a flat picture, and this one has to turn.
- extra/sortable shifts rows along, where a swap has to leave the other blocks alone.
- extra/data_table has no table to show. The two lists are just a few buttons each.
- widgets/shortcuts has no commands to list. The only keys are the camera's, which come from
  extra/gestures, and Escape.
