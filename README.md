# A Handful of Ants

Four hundred fire ants hang between two twigs above a puddle, linked into a material that springs back when it's tapped and flows when it's pulled. A sagging strand thickens into a bridge, and a dropped clump spreads into a raft.

- **Drag** to pinch some ants and draw them out. A quick yank tears off a handful. On a touch screen, each finger has its own pinch.
- **Click** to tap them.
- **With a keyboard,** Tab to the picture. The arrows move the ring, at least 1 mm for each press unless it's at its limit. Space pinches and lets go, Escape lets go, and Enter taps.
- **The three pebble buttons** set one down, to see what the ants can carry. Pinch it to move it.
- **Strand, Clump and Drop** start over, and **Gap** moves the twigs. **Strain** shows every grip and where the free ants are heading, and **Magnifier** looks closely.
- **Hold tight** stops them trading grips, so that you can compare taffy with rubber.

In any window of at least 320 by 500, or at least 500 by 400, the caption and all seven figures are clear of the twigs and of a fresh strand's ants. In the smallest, the title gives way to make room.

It's written in Stet, whose pages are experimental. It has been tried only in Chromium.

    stet run --watch    # serves it at http://127.0.0.1:8080
    stet prove          # proves the claims
    stet test           # runs the tests, some of them in Chromium. Add --scripts for those in test/
    stet release        # writes the site to site/dist

## The rules

The physics only proposes moves and grips, and a small type, `Colony`, decides. So whatever anyone does, there are 400 ants, all in the pond, each with at most six grips that it can reach. Most of the other proofs are about one step of a tick, which is a sixtieth of a second of play.

Two things are only tested, for every rule below:

- **The measuring.** The proofs take as given how far apart things are, where the twigs are, which ants are neighbors and how hard each is pulled.
- **The page.** That covers whether the controls do what they say, and whether the figures, the caption and the picture show what's happening. Where the table says that something is drawn, what's proved is that the drawing is asked for, and not how it looks.

| Rule | What's proved | What else is only tested |
|-|-|-|
| No ant has more than six grips. | All of it, counting grips on twigs and pebbles, and those that other ants have on it. A grip that an ant asks for is never refused if there are legs to spare and they reach. Each ant is given six legs to draw. | Ants do ask for grips, nearest first. A free ant holds nothing. |
| An ant holds only what its legs reach. | All of it. Moving breaks just the grips that no longer reach. Each grip is given a foot to draw on the twig or the pebble, or two feet that meet halfway between its ants. | The legs that are drawn aren't too long. |
| An overloaded hold is released. | Each tick releases every overloaded hold before the ants move, whether it's on an ant, a twig or a pebble. | How much is too much. A new hold isn't overloaded, one that a move overloads is gone a tick later, and a lighter one isn't taken for overloaded. |
| Free ants head for the most strained place that they can sense. | Each tick points a free ant at the most strained ant that it can sense, if there is one and it has a footing. It has a footing on or just beside a twig, the water, a linked ant or a pebble that isn't sinking. | How far they sense, and how faint a strain. The ant then walks that way, and one in the air falls. A hanging strand is more strained than the heaps at its ends. |
| The number of ants never changes. | There are always 400. Each is counted once, as holding, straining, free or linking, and each is drawn, in the strain view too. Outside that view, gold is chosen for just the free ones, and violet for just the linking ones. The picture takes in the whole pond, at any size from 50 to 100,000 pixels a side. | Each ant is painted where it is, in the color that was chosen. The strain view's colors follow the counts. |
| No ant is hurt. | Only that none is lost or drowned: no ant leaves the pond, or has its middle more than half a millimeter under water. Each tick leaves 25 mm of each twig in the pond. The pond's top never comes down on an ant, and the moment of a resize moves no ant and breaks no grip. | Under rough handling, none jumps, and none is left crushed, which means with 12 or more linked ants within 3 mm. The water bears a raft up. A strand stays on the twigs as a narrower window's edges come in. Ants that are high up when it gets shorter fall just as they would have. |
| No pebble hurts an ant. | No pebble can take an ant out of the pond, or more than half a millimeter under water. Each tick releases every grip on a sinking pebble before the ants move. Outside the magnifier, the ants are drawn after the pebbles, so that none is hidden. | No ant grips a sinking pebble afresh. Two seconds after rough play, or being rammed with all six, no ant is crushed and no linked one is inside a pebble. |
| Each pebble is either out or at its button. | For each size, those that are out and those that are left come to two. Starting over returns them all. Each one that's out is wholly in the picture, and the moment of a resize moves none. | A pebble goes back when it has sunk, and not before. Where and how gently one is set down, and how they fall, rest and are handled. |
| The load is the weight of just those pebbles that the ants are holding up. | Given which ants are joined to a twig or afloat, a pebble counts exactly when "The pebbles" below says so, and its weight is added once. | Finding those ants, which is compared with a slow model. The weights themselves. |
| Best is the most that the load has stayed at or above for five seconds. | Once 300 loads in a row have been recorded, it rises to the lightest of them, if that's more, and it rises in no other way. No tick lowers it, or raises it while anything is pinched. Starting over keeps it, and so does fitting the pond to the window. Only the slider asks for it to be cleared. | Each tick records the load, so that 300 are five seconds. A pinch or a moving twig restarts the five seconds, and a pause only holds them up. The slider clears it just when it changes the gap, and nothing throws it away with the rest of the play. |
| Ants that are holding tight keep their grips, and don't leave to go crawling. | This is proved for three steps of a tick, and not for the whole of it. When they'd trade grips, they give one up only if it's overloaded, on a sinking pebble or on a squeezed ant. When they take new holds, they give up none. When they'd leave to crawl, they give up none, and an ant that has a hold stays. | Which ants are squeezed, and which have a hold. No other step drops a grip that's in reach, or sends off an ant that has one. Spare legs take new holds. Those that were crawling link up, and don't fall off. |
| The switch changes only how the ants behave. | Switching moves no ant or pebble, makes or breaks no grip, and keeps the best. No tick changes the switch, and nor does starting over. | Until it's used, the ants and the pebbles go exactly where they did before there was a switch, in five recorded runs. |
| A finger's magnifier stays in the picture. | For a finger anywhere in the picture, the place that's chosen has the whole glass inside, and its rim 11 mm or more from the finger. It's above the finger wherever there's room for all of it there. | It's drawn there, at that size, and shows what's under the finger. It stays near the finger, and leaves the pinch's circle in view unless the finger is in the water. |

That no spot on a twig lies beyond its tip is checked at run time, wherever the compiler can't prove it. Everything else is only tested, including the behaviors below, how high a pinch reaches, how the arrows move, and that the caption and the figures are clear, which is tried at thousands of sizes, but in only one font. "Known limits" below lists what the reviews found that's still so.

The scripts in test/ show in Chromium that the words stay in the sky, that the picture comes back after its GPU crashes, that a switch that's on stays gold under the pointer, and that the mouse lets go at a right click or a move with no button down. No real menu is shown there, and a finger's long press is only a made-up event, so that fix is untested on a real phone.

## The pebbles

There are six, two of each size: 7 mm across and as heavy as 25 ants, 11 mm and 100, and 16 mm and 300. Each is either out or at its button. With none out, the ants behave exactly as they did before there were pebbles, which a test checks against three recorded runs. Four more check where pebbles go when they're set down on ants.

- A button sets one down in the middle of the gap, on the topmost ants or pebble there, or else drops it from the twigs' height. The ants take its weight gradually, over two seconds, however many pebbles are beneath it. The button is disabled when none is left, and while paused. One that sinks returns to its button, and starting over returns them all.
- A press on a pebble picks it up, and no ants. A tap knocks it. Pebbles rest on ants, twigs and each other, and stay in the picture.
- A linked ant grips a pebble with one of its six legs, within its reach, and lets go when that's overloaded or the pebble is sinking. Free ants walk over pebbles. Ants that are joined through one are one piece.
- No pebble hurts an ant, drags it under or hides it.
- **Load** is the weight of the pebbles that rest on, or are gripped by, ants that are joined to a twig or afloat, and of those that rest on a pebble that counts. One never counts while it's pinched, touching a twig, directly above a twig or wholly under water.
- **Best** is the most that the load has stayed at or above for five seconds of play, with nothing pinched. Only a change of gap that's made with the slider clears it. Starting over keeps it, and so does any change of window, even one that moves the twigs or narrows a chosen gap. Whatever moves the twigs, the next five seconds start when they've stopped. Both figures show while a pebble is out or there's a best.

Where the ticket was silent:

- Only linked ants bear a pebble, so a button ignores free ones, and also a pebble that's wholly under water. One that's set on ants that have climbed a pebble is let down gently only while it's on ants. If the pile would reach above the picture, that's drawn back to make room.
- A press within 1.5 mm of a pebble is on it. A second press takes it from the first. A pinch that's swept over one doesn't pick it up, and leaves any ant that's walking on its face.
- A pebble that's carried passes in front of the twigs, and can't be held under water. If it's let go with its middle on the wood, it ends up on top. Pebbles don't roll or bounce, so they can be piled up, and they ride on a twig that moves.
- Unless they're holding tight, an ant with no leg to spare frees one to grip a pebble. One that a pebble presses hard trades its grips faster, which is how too great a weight works through. A medium pebble stays on a raft for a minute about half the time.
- A pebble is sinking once its middle is under water, and returns when it reaches the bottom of the picture. It's directly above a twig if its middle is. One that hangs beneath a twig can count. It touches what's within a quarter of a millimeter, and rests on that only if it's lower down.
- A pinch that holds nothing doesn't stop the five seconds, but a click on the ants or a pebble pinches them for a moment, and so restarts them.

## Holding tight

The ants flow because they trade old grips for new ones, and this switch stops that. It's off on a fresh page, can be pressed while paused, and stays as it is through starting over. Pressing it moves nothing, makes or breaks no grip, and keeps the best. Turned off, they trade and crawl again from where they are. While it's on:

- Every ant keeps its grips, on ants, twigs and pebbles. It doesn't free a leg for a slipping neighbor or for a pebble, but one with a leg to spare still takes a new hold.
- No linked ant leaves to go crawling. Those that are free or linking carry on until they've linked up.
- So a strand doesn't thicken, a dropped ball doesn't spread, and what's pulled slowly springs back. The caption's hint says so.
- A raft may carry all six pebbles.

The rules above outrank the switch:

- A grip still goes when it's overloaded, out of reach or on a sinking pebble. So a long pull tears a strand that would have flowed.
- No ant is left crushed. One that has 11 linked ants within 3 mm, as when several fingers squeeze one spot, goes on trading until it has room. Short of that, squeezed ants may stay packed.

Where the ticket was silent:

- No neighbor frees a leg for a linking ant, so it walks on to the nearest ant that has one to spare, and stays violet until it has a grip. They can end up in little tufts.
- An ant that has lost every grip, and isn't pinched, is no longer linked to anything. It goes looking for a hold, as it does with the switch off.

## How often the behaviors show

The material is chaotic, and the page picks a new seed each time. This is how many of 100 seeds showed each behavior. `stet test` tries six of them, and `stet build slow/trials.stet -o tmp/trials && tmp/trials` tries them all, in about a quarter of an hour on four cores. Run that after a change to how the ants behave.

| | Laptop, 100 mm | Phone, 70 mm | 30 mm | 180 mm |
|-|-:|-:|-:|-:|
| A strand that's left alone holds for 30 seconds | 100 | 100 | 100 | 100 |
| It holds for two minutes (only in slow/) | 100 | 100 | 100 | 96 |
| It's a quarter thicker after 30 seconds | 100 | 100 | | 88 |
| It springs back from a tap | 100 | 100 | 98 | 100 |
| It flows under a slow pull, without parting | 99 | 100 | | 100 |
| A dropped ball spreads into a raft | 100 | 100 | 100 | 100 |
| A chain can be drawn from that to a twig | 100 | 100 | 100 | 100 |
| A clump can be drawn across, and stays | 96 | 100 | 100 | 86 |
| After 30 seconds, the span carries a medium pebble for 20 more | 100 | 100 | 100 | 100 |
| It carries a large one instead | 97 | 100 | 100 | 90 |
| It does, and sags farther than for the medium one | 97 | 79 | | 90 |
| Under all six it tears or drops one within 30 seconds, and no ant is hurt | 93 | 60 | | 99 |
| A raft carries a small pebble for 20 seconds | 100 | 100 | 100 | 100 |
| A large one sinks through it within a minute | 100 | 100 | 100 | 100 |
| Holding tight, a strand gives up no grip for 30 seconds, and no ant crawls | 100 | 100 | 100 | 100 |
| It's still a strand, and a bridge within a minute of being let off | 100 | 100 | | |
| Drawn down 5 mm and held, it springs back with every grip | 100 | 100 | | 100 |
| A dropped ball stays a clump, and is a raft within 30 seconds of being let off | 100 | 100 | 100 | 100 |
| A raft that starts to hold tight keeps a small pebble, and its free ants link up | 100 | 100 | 100 | 100 |

A large pebble that's set down on a small one, on a laptop's bridge, has sunk a median of 6 mm after a second, and both are still carried on 37 of 40 seeds.

At 30 mm the strand is a stout bridge from the start, which usually carries all six pebbles and is so stiff that a 5 mm pull overloads a grip or two, so the blanks aren't expected. A phone's bridge is stiffer and stronger than a laptop's too. At 180 mm there are barely enough ants, and a strand can take minutes to become a bridge, hence that blank. The other tests of behavior are examples, with fixed seeds.

## Where the brief was silent

- Two ants hook claw to claw, so a grip takes a leg of each. An ant that's walking or being pinched needs no grip for that.
- An ant senses strain up to about nine body lengths away. With none to sense, a free ant roams, and at an edge it follows the edge. When it arrives, or has searched for 12 seconds, it steps to the nearest room and links up. Meanwhile it's violet, and counted as linking.
- The ants and the grips are counted twice a second, and at Pause, so those figures can be a moment behind the colors. The load and the best are always up to date.
- The ants follow a few more habits, which were tuned by eye and aren't taken from real ones. They heave along a pull, and they trade grips faster when they're handled or afloat. Where a span is thin, a calm ant keeps a hold that bears weight. Free ants may wade beneath a raft, half a millimeter deep at most.
- Squeezing isn't hurt, so long as no ant is still crushed two seconds after being let go. They spring back, unless they're holding tight. Several fingers on one spot can pack them up to three times as tightly as usual.
- The slider goes to 180 mm, as its hard end. There are barely enough ants for that, and about one strand in fifteen parts when that gap is closed again.
- Until the slider is used, the gap follows the window, from 70 mm on an upright phone to 100 mm on a sideways one.
- Where the gap is under 70 mm, the ball is dropped from beneath the twigs, so that it doesn't catch on them.
- With a finger, the magnifier is held above it. Near the top it slides round to the finger's left, or else its right, and goes below only if neither has room. With the mouse or the keys, it's centered on them.
- The ripples are only for show, and don't move the ants, so one can wash over them.
- The pond is 500 mm wide at most, so in a wider window a pinch stops short of the sides.
- The pond follows the window's width, and takes a moment to catch up with a resize. Until it has, the picture is drawn back to show all of it. While the page is paused, the edges and the twigs wait for Play.
- The pond is as tall as the picture, so a pinch gets as near to the top in any window. The twigs, the water and the starts keep their height above the bottom. If the window gets shorter, the top waits for any ants or pebbles that are above it, held or falling, and the picture is drawn back until they've come down.
- A context menu ends the mouse's pinch with no tap, and so does a move with no button down. A pen counts as a mouse. The fingers and the keys keep their pinches, and a finger's long press on the picture opens no menu.
- If the browser loses the canvases and restores them, the picture is painted afresh, even while it's paused.
- For someone who has asked for reduced motion, the page starts paused.

## Known limits

- The keys can't pick up a small pebble that's at the very side of the picture. The mouse can.
- A narrower window can leave the keys' ring outside the picture, until an arrow is pressed.
- With the mouse or the keys, the magnifier hides the ring and the pinch's circle, so nothing shows whether Space pinched or let go.
- The caption and the figures are drawn over a magnifier that's near the top.
- While one finger holds the ants, another can't press a button.
- A sideways phone that's only about 320 high scrolls, with the last row of buttons cut off until it does.
- A window that moves the twigs can part the span. Turning a phone did about once in a hundred tries, and narrowing a laptop's window to a phone's four times.
- The page goes on painting while it's paused, so Pause doesn't rest the machine.
- With forced colors, the key to the ants' colors and the stones on the pebbles' buttons are lost.

## The code

It's all in site/src. The scripts in test/ drive Chromium directly, for what a page test has no step for.

| Files | What they have |
|-|-|
| colony, senses, pond, pebble, load, best | The rules, and their claims |
| world | One tick, which calls gripping, stirring, crawling, motion and tumbling |
| census, pieces | The counts, and the name of what the ants have made |
| toy, hands, keys | The page's state and its input |
| app, stage, caption, toolbar, about | The views |
| paint/, legs, camera, magnifier | The drawing |
| trials, experiments | The trials of the behaviors, which the page doesn't load |

The page uses Stet's look, icons, dialog and tooltips. It leaves out extra/gestures, which merges fingers into one pan or zoom, where each finger here needs its own pinch. It also leaves out widgets/shortcuts, which runs a command for each press, where the arrows here can be held down.
