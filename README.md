# A Handful of Ants

This is a toy for anyone who likes insects. Four hundred fire ants hang between two twigs above a puddle, linked into a material that springs back when it's tapped and flows when it's pulled. You can stretch them like taffy, watch a strand thicken into a bridge or a dropped clump spread into a raft, and see how many pebbles they can carry.

## Running it

It's a web page written in Stet, whose pages are experimental. You need `stet`, and node 22.15 or later. In this folder, run:

    stet run

1. Open http://127.0.0.1:8080. The caption says "A sagging strand." If it says "Paused.", press **Play**.
2. Leave the ants for about 30 seconds, until the caption says "A living bridge." The gold ones crawl to where the strand is strained, and thicken it.
3. Press the middle one of the three pebble buttons, which is marked **100**. A pebble as heavy as 100 ants is set down, and the bridge sags under it.
4. Look at the figures. **Load** is 100, and five seconds later so is **best**.

Then drag the ants to draw them out, or click to tap them. **Strand**, **Clump** and **Drop** start over, and **Gap** moves the twigs. **Strain** shows every grip and where the free ants are heading, **Magnifier** looks closely, and **Hold tight** turns the taffy into rubber.

These commands are for working on it:

    stet run --watch    # serves it, and follows your edits
    stet prove          # proves the claims
    stet test           # runs the tests, some in Chromium. Add --scripts for those in test/
    stet release        # writes the site to site/dist

## What's proved, and what's only tested

The physics only proposes moves and grips, and a small type, `Colony`, decides. So it's proved that whatever anyone does, there are 400 ants, each in the pond, no deeper in the water than the rules allow, and with at most six grips that it can reach. Most of the other proofs are about one step of a tick, which is a sixtieth of a second of play.

Every proof takes the measuring as given: how far apart things are, where the twigs are, which ants are neighbors and how hard each is pulled. That's only tested, and so is whether the controls do what they say and the page shows what's happening.

| Subject | What's proved | What's only tested |
|-|-|-|
| Grips | A grip that an ant asks for is made if there are legs to spare and they reach. A move breaks just those that no longer reach. Each tick releases every grip that's overloaded or on a sinking pebble, before the ants move. | Ants do ask for grips, and not for one that's overloaded or on a sinking pebble. The right load counts as too much. |
| Free ants | One that has something underfoot is pointed at the most strained ant that it can sense, if there is one. | It senses what it should, and then walks that way or falls. |
| Harm | No ant is lost or drowned, whatever a hand or a pebble does. | Under rough handling, no ant jumps, or is left crushed or inside a pebble. |
| Pebbles | Each is either out or at its button, and starting over returns them all. One that's out is wholly in the picture. | They're set down, fall, rest, sink and are handled as the rules say. |
| Load | Given which ants are joined to a twig or afloat, it adds up the weights of just the pebbles that count. | Those ants are found correctly, which is compared with a slow model. The weights are right. |
| Best | It rises only to the lightest of 300 loads in a row, and does whenever that's more. No tick lowers it, or raises it during a pinch. Starting over and fitting the window keep it, and only the slider asks for it to be cleared. | Each tick records a load, and the five seconds restart when they should. The slider clears it just when the gap changes, and nothing throws it away with the rest of the play. |
| Holding tight | The switch changes nothing but itself, and neither a tick nor starting over changes it. In the three steps where ants trade grips, take new ones and leave to crawl, they keep every grip but those that the rules let go, and none that has a hold leaves. | No other step drops a grip that's in reach, or sends such an ant off. The right ants are taken to be squeezed, or to have a hold. Spare legs take holds, and crawling ants link up. |
| The window | The moment of a resize moves no ant or pebble and breaks no grip, and the top never comes down on an ant. Each tick leaves enough of each twig in the pond. The picture takes in the whole pond, from 50 to 100,000 pixels a side. | A strand stays on the twigs as the edges come in. The words are clear of the ants, at thousands of sizes but in only one font. |
| Drawing | Each ant is counted once, and is asked to be drawn in both views, after the pebbles outside the magnifier. It's given six legs, with a foot for each grip. Outside the strain view, gold and violet are chosen for just the right ants. | It all looks that way, and the strain view's colors follow the counts. |
| Magnifier | For a finger anywhere in the picture, the place that's chosen has the whole glass inside and clear of the finger, and is above it if there's room. | It's drawn there, stays near the finger, shows what's under it and leaves the pinch in view. |

That no spot on a twig lies beyond its tip is checked at run time, wherever the compiler can't prove it. Every other rule below is only tested. Recorded runs check that the same seed and handling take every ant and pebble to the same place.

The page has been tried only in Chromium, and never on a real phone or GPU. No test shows a real context menu, and a finger's long press is only a made-up event.

## The rules

### The ants

- There are always 400. Each is counted once, as holding, straining, free or linking. Free ants are gold, and linking ones violet.
- An ant has at most six grips, on ants, twigs and pebbles together. Two ants hook claw to claw, so a grip between them takes a leg of each. An ant that's walking or being pinched needs no grip for that, and a free one holds nothing.
- An ant holds only what its legs reach, and takes the nearest ant first. It lets go of a hold that's overloaded, by the next tick.
- A free ant heads for the most strained ant within about nine body lengths. With no strain to sense it roams, and at an edge it follows the edge. It has a footing on or just beside a twig, the water, a linked ant or a pebble that isn't sinking, and otherwise it falls.
- When it arrives, or has searched for 12 seconds, it's linking: it steps to the nearest room and takes hold. An ant that has lost every grip, and isn't pinched, goes looking for another.
- The ants flow because they trade old grips for new ones. They trade faster when they're handled, afloat or pressed hard by a pebble, which is how too great a weight works through. They heave along a pull, and where a span is thin, a calm ant keeps a hold that bears weight. These habits were tuned by eye, and aren't taken from real ants.
- No ant leaves the pond, or has its middle more than half a millimeter under water. The water bears a raft up, and many free ants wade beneath one at that depth. The ripples are only for show, so one can wash over the ants.
- Squeezing doesn't hurt them, so long as none is still crushed two seconds after it's let go. Crushed means having 12 or more linked ants within 3 mm. Several fingers on one spot can pack them three times as tightly as usual, and they spring back unless they're holding tight.

### Handling them

- A drag pinches some ants, and a quick yank tears off a handful. A click taps them. Each finger has its own pinch.
- With a keyboard, Tab to the picture. The arrows move the ring, by at least 1 mm for each press unless it's at its limit. Space pinches and lets go, Escape lets go, and Enter taps.
- A context menu ends the mouse's pinch with no tap, and so does a move with no button down. A pen counts as a mouse. The fingers and the keys keep their pinches, and a finger's long press on the picture opens no menu.
- The magnifier is centered on the mouse or the keys. With a finger it's wholly in the picture, with its rim 11 mm or more from the finger, and leaves the pinch's circle in view unless the finger is in the water. It's held above the finger if there's room. Otherwise it slides round to the left, or else the right, and goes below only if neither has room.

### The pebbles

- There are two of each size: 7 mm across and as heavy as 25 ants, 11 mm and 100, and 16 mm and 300.
- A button sets one down in the middle of the gap, on the topmost linked ants or on the topmost pebble that isn't wholly under water. With neither there, it drops from the twigs' height. If the pile would reach above the picture, that's drawn back to make room. The button is disabled when none is left, and while paused.
- The ants take its weight gradually, over two seconds, however many pebbles are beneath it. But one that was set on ants is let down gently only while it's on ants, even if they've climbed a pebble.
- Pebbles rest on ants, twigs and each other, and stay in the picture. They don't roll or bounce, so they can be piled up, and they ride on a twig that moves. A tap knocks them.
- A press within 1.5 mm of a pebble picks it up, and no ants. A second press takes it from the first. A pinch that's swept over one doesn't pick it up, and leaves any ant that's walking on its face.
- A pebble that's carried passes in front of the twigs, and can't be held under water. If it's let go with its middle on the wood, it ends up on top.
- A linked ant grips a pebble with one leg, and frees one if it has none to spare. Ants that are joined through a pebble are one piece. Free ants walk over pebbles.
- No pebble hurts an ant, drags it under or hides it. A pebble is sinking once its middle is under water, and then the ants let go. It returns to its button when it reaches the bottom of the picture, or when you start over.

### The load and the best

- **Load** is the weight of the pebbles that rest on, or are gripped by, ants that are joined to a twig or afloat, and of those that rest on a pebble that counts. A pebble touches what's within a quarter of a millimeter, and rests on that only if it's lower down.
- A pebble never counts while it's pinched, touching a twig or wholly under water, or while its middle is directly above a twig. One that hangs beneath a twig can count.
- **Best** is the most that the load has stayed at or above for five seconds of play. A pause only holds those up. They restart when anything is pinched, even for the moment of a click, though not for a pinch that holds nothing. Whatever moves the twigs, they start again when the twigs have stopped.
- Only a change of gap that's made with the slider clears the best. Starting over keeps it, and so does any change of window, even one that moves the twigs or narrows a chosen gap.
- Both figures show while a pebble is out or there's a best, and are always up to date.

### Holding tight

- The switch is off on a fresh page, can be pressed while paused, and stays as it is through starting over. Pressing it moves nothing, makes or breaks no grip, and keeps the best. Turned off, the ants trade and crawl again from where they are.
- While it's on, every ant keeps its grips, and frees no leg for a pebble or for a slipping or linking neighbor. One with a leg to spare still takes a new hold.
- No ant that has a grip leaves to go crawling. Those that are free or linking carry on until they've linked up. A linking ant walks to the nearest ant with a leg to spare, and stays violet until it has a grip, so they can end up in little tufts.
- So a strand doesn't thicken, a dropped ball doesn't spread, and what's pulled slowly springs back, as the caption's hint says. A raft may carry all six pebbles, for a best of 850 that can't be beaten.
- A grip still goes when it's overloaded, out of reach or on a sinking pebble, so a long pull tears a strand that would have flowed. A strand survives a pull of 20 mm, and usually tears at 40.
- An ant that has 11 linked ants within 3 mm goes on trading until it has room, so that none is left crushed. Short of that, squeezed ants may stay packed.

### The gap and the window

- The slider goes from 30 mm to 180, for which there are barely enough ants. Until it's used, the gap follows the window, from 70 mm on an upright phone to 100 mm on a sideways one. At least 25 mm of each twig is always in the pond.
- Where the gap is under 70 mm, the ball is dropped from beneath the twigs, so that it doesn't catch on them.
- The pond follows the window's width up to 500 mm, so in a wider window a pinch stops short of the sides. It takes a moment to catch up with a resize, and meanwhile the picture is drawn back to show all of it. While the page is paused, the edges and the twigs wait for Play.
- The pond is as tall as the picture, so a pinch gets as near to the top in any window. The twigs, the water and the starts keep their height above the bottom. If the window gets shorter, any ants or pebbles above the new top are held or fall just as they would have, and the picture is drawn back until they've come down.

### The page

- The ants and the grips are counted twice a second and at Pause, so those figures can be a moment behind the colors.
- In any window of at least 320 by 500, or at least 500 by 400, the caption and all seven figures are clear of the twigs and of a fresh strand's ants. In the smallest, the title gives way to make room.
- A switch that's on stays gold under the pointer.
- For someone who has asked for reduced motion, the page starts paused.
- If the browser loses the canvases and restores them, the picture is painted afresh, even while it's paused.

## How often the behaviors show

The material is chaotic, and the page picks a new seed each time. This is how many of 100 seeds showed each behavior. `stet test` tries six seeds, and `stet build slow/trials.stet -o tmp/trials && tmp/trials` tries them all, in about a quarter of an hour on four cores. Run that after a change to how the ants behave.

| | Laptop, 100 mm | Phone, 70 mm | 30 mm | 180 mm |
|-|-:|-:|-:|-:|
| A strand that's left alone holds for 30 seconds | 100 | 100 | 100 | 100 |
| It holds for two minutes (only in slow/) | 100 | 100 | 100 | 96 |
| It's a quarter thicker after 30 seconds | 100 | 100 | | 88 |
| It springs back from a tap | 100 | 100 | 98 | 100 |
| It flows under a slow pull, without parting | 99 | 100 | | 100 |
| A dropped ball spreads into a raft | 100 | 100 | 100 | 100 |
| A chain can be drawn from that to a twig | 100 | 100 | 100 | 100 |
| A clump can be drawn across, and stays | 96 | 100 | 100 | 86 |
| After 30 seconds, the span carries a medium pebble for 20 more | 100 | 100 | 100 | 100 |
| It carries a large one instead | 97 | 100 | 100 | 90 |
| It does, and sags farther than for the medium one | 97 | 79 | | 90 |
| Under all six it tears or drops one within 30 seconds, and no ant is hurt | 93 | 60 | | 99 |
| A raft carries a small pebble for 20 seconds | 100 | 100 | 100 | 100 |
| A large one sinks through it within a minute | 100 | 100 | 100 | 100 |
| Holding tight, a strand gives up no grip for 30 seconds, and no ant crawls | 100 | 100 | 100 | 100 |
| It's still a strand, and a bridge within a minute of being let off | 100 | 100 | | |
| Drawn down 5 mm and held, it springs back with every grip | 100 | 100 | | 100 |
| A dropped ball stays a clump, and is a raft within 30 seconds of being let off | 100 | 100 | 100 | 100 |
| A raft that starts to hold tight keeps a small pebble, and its free ants link up | 100 | 100 | 100 | 100 |

The blanks aren't expected. At 30 mm the strand is a stout bridge from the start, which usually carries all six pebbles and is so stiff that a 5 mm pull overloads a grip or two. A phone's bridge is stiffer and stronger than a laptop's too. At 180 mm, a strand can take minutes to become a bridge.

A large pebble that's set down on a small one, on a laptop's bridge, has sunk a median of 6 mm after a second, and both are still carried on 37 of 40 seeds. A medium pebble stays on a raft for a minute about half the time. The other tests of behavior are examples, with fixed seeds.

## Known limits

- The keys can't pick up a small pebble that's at the very side of the picture. The mouse can.
- A narrower window can leave the keys' ring outside the picture, until an arrow is pressed.
- With the mouse or the keys, the magnifier hides the ring and the pinch's circle, so nothing shows whether Space pinched or let go.
- The caption and the figures are drawn over a magnifier that's near the top.
- While one finger holds the ants, another can't press a button.
- A sideways phone that's only about 320 high scrolls, with the last row of buttons cut off until it does.
- Moving the twigs can part the span. That happens about once in a hundred tries when a phone is turned, four times when a laptop's window is narrowed to a phone's, and once in fifteen when a gap of 180 mm is closed again.
- The page goes on painting while it's paused, so Pause doesn't rest the machine.
- With forced colors, the key to the ants' colors and the stones on the pebbles' buttons are lost.

## The code

It's all in site/src.

| Files | What they have |
|-|-|
| colony, senses, pond, pebble, load, best | The rules, and their claims |
| world | One tick, which calls gripping, stirring, crawling, motion and tumbling |
| pinch, pinching, tapping, setting_down | What a player does to the world |
| census, pieces | The counts, and the name of what the ants have made |
| toy, hands, keys | The page's state and its input |
| app, stage, caption, toolbar, about | The views |
| paint/, legs, ripples, camera, magnifier | The drawing |
| trials, experiments | The trials of the behaviors, which the page doesn't load |

A file's tests are beside it. Those that span several files are in harm, holding_tight, reshaping and recorded_runs, and those that open the page are in app.tests and page_tests/, by subject. The scripts in test/ drive Chromium directly, for what a page test has no step for.

The page uses Stet's look, icons, dialog and tooltips. It leaves out extra/gestures, which merges fingers into one pan or zoom, where each finger here needs its own pinch. It also leaves out widgets/shortcuts, which runs a command for each press, where the arrows here can be held down.
