# Same Window, Wrong Neighbor

Six leaning apartment blocks stand round a courtyard, and their residents do each other the same six
favors every morning with their eyes shut. Swap the blocks by night, and at dawn the coffee goes into
a trombone. There are thirty stories to find: six ordinary ones, 21 mishaps, and three in which two
lonely people get a better morning.

It's written in Stet, whose pages are experimental, and has been tried only in Chromium. Run it with
`stet run --watch`, and open the address that's printed.

## How to use it

- **Drag** to turn the courtyard, and pinch or scroll to zoom. The arrow keys, + and - do the same
  while the picture has the focus. Left alone, the camera follows the action.
- **In the morning,** press a favor in the list to wind to it, or skip to night.
- **At night,** tap two blocks, or pick them from the list. Arrows on the lawn show which way each
  favor will go. A second tap, a tap on the sky or Escape lets a block go back to sleep. Pairs that
  you pick during a walk wait their turn. Then bring the dawn, which waits for the walkers, and is
  called off if you pick another block.
- **The scrapbook** has a picture of each story that you've watched, and a clue to the others. It's
  kept in the browser. The courtyard isn't, so every visit begins with an ordinary morning.
- Sound is off until you turn it on. If your device asks for less motion, the lines don't quiver and
  the camera cuts between shots.

The blocks stand in a ring and always face its middle, so a resident's *direction* is the left or
right wall of their own block, and not a compass point. Moving the whole ring along therefore changes
nobody's morning. A favor that's sent over a short block reaches whatever is on its roof.

## The rules that it keeps

| Rule | Proved | Only tested |
|-|-|-|
| Residents keep their floor and direction, and reach whatever is really there. | In every arrangement, a favor reaches exactly the resident who faces the sender, on the same floor, in the next block on the sender's side. There always is one, and nobody gets two favors. | That the picture has each resident at the same window, and aims each favor across the right alley. |
| They keep their timing. | In every arrangement, a favor lands just when the morning's clock passes its time in the timetable. No block changes its lot as a morning passes, and none is out walking in one. | What the six times are. |
| Blocks never pass through each other. | At every tick of every swap, no two blocks' circles overlap. A walk starts and ends on the right lots, and doesn't jump between ticks. No block is ever lost or on two lots. | That the walls and roofs are drawn inside those circles, and that nothing you press disturbs a walk. |
| Putting them back restores the morning. | A swap moves just its two blocks, and doing it twice changes nothing. The swaps that "Put them back" plans lead to the original courtyard. | That they're carried out, and that the next morning has the same deliveries at the same times. One row of its pixels is compared too. |

It's also proved that keeping a story in the scrapbook loses no other. The controls, captions, lists
and saving are tested in Chromium. The drawings were checked by eye. A test plays through with the
sound on, but nobody has listened to it.

To check it all, run `stet prove --thorough` and `stet test --thorough --scripts`.

## Where things are, in site/src

| | |
|-|-|
| rules/ | The courtyard, the cast, the stories, the walk and the round of days, with all the claims |
| marker/ | Wobbly lines, scribbles and hand lettering, and painting them on a canvas |
| picture/ | The camera, the sky, the ground and the blocks, put together in scene.stet |
| figures/, favors/ | Those who wait at their windows, and the six favors with their senders |
| sound/ | The notes, and the speaker that plays them |
| show.stet, viewpoint.stet | The page's state. The other files beside them are its views |

Of Stet's own parts, it uses the look, icons, widgets/dialog, widgets/tabs and extra/gestures. It
leaves these:

- extra/zoomable pans and zooms a flat picture, and this one has to turn.
- extra/sortable shifts rows along, where a swap has to leave the other blocks alone.
- extra/data_table has no table to show. The two lists are each six buttons.
- widgets/shortcuts has no commands to list. The only keys are the camera's, which come from
  extra/gestures, and Escape.
