# A Handful of Ants

Four hundred fire ants hang between two twigs above a puddle, linked into a material that springs back when it's tapped and flows when it's pulled. A sagging strand thickens into a bridge, and a dropped clump spreads into a raft.

- **Drag** to pinch some ants and draw them out. A quick yank tears off a handful. On a touch screen, each finger has its own pinch.
- **Click** to tap them.
- **With a keyboard,** Tab to the picture. The arrows move, Space pinches and lets go, and Enter taps.
- **Strand, Clump and Drop** start over, and **Gap** moves the twigs. **Strain** shows every grip and where the free ants are heading, and **Magnifier** looks closely.

It's written in Stet, whose pages are experimental. It has been tried only in Chromium.

    stet run --watch    # serves it at http://127.0.0.1:8080
    stet prove          # proves the claims
    stet test           # runs the tests, some of them in Chromium. Add --scripts for those in test/
    stet release        # writes the site to site/dist

## The rules

The physics only proposes moves and grips. A small type, `Colony`, decides, so its rules hold after every tick, whatever anyone does to the ants.

| Rule | What's proved | What's only tested |
|-|-|-|
| No ant has more than six grips. | That, counting the grips that others have on it. `Colony` never refuses a grip if there are legs to spare and they reach. Each ant is posed with six legs. | Ants ask for grips, nearest first. A free ant holds nothing. |
| An ant holds only what its legs reach. | Every grip is in reach, and a move drops just those that no longer are. Each grip is posed with a foot on the twig, or with two feet that meet halfway between its ants. | The measuring of distances and of the twigs' places. The legs that are drawn aren't too long. |
| An overloaded hold is released. | Before the ants move, every tick releases all the holds that it finds overloaded, on ants and on twigs. Letting go drops just the grips that it's asked to. | How a load is worked out, and its limit. A new hold isn't overloaded. One that a move overloads is gone a tick later. A lighter one isn't dropped as overloaded. |
| Free ants head for the most strained place that they can sense. | The search finds the most strained ant in range, and finds none only if no strain there is strong enough to sense. Before the ants move, every tick turns each free ant that has a footing to face that one. It has a footing if it's on or just beside a twig, the water or one of its linked neighbors. | Finding those neighbors, and the nearest place on a twig. The tick then takes the ant that way, and one in the air falls. A hanging strand is more strained than the heaps at its ends. |
| The number of ants never changes. | There are always 400, and each is counted once, as holding, straining, free or linking according to its state. The coat that's chosen for an ant, in the picture and the magnifier, goes by its count, so it's gold only for a free one. The picture and the strain view each call their painter for every ant. Each frame's camera takes in the whole pond, from edge to edge and from its top to the water, on a canvas from 50 to 100,000 pixels a side. | The page shows the counts, and all five figures fit on a phone. The painters put an ant where it is, in its color, and the strain view's colors follow the counts. The magnifier shows those under it. |
| No ant is hurt. | No ant leaves the pond's bounds, and its middle never goes more than half a millimeter below the water's level. Every tick leaves 25 mm of each twig inside those bounds. No tick moves the pond's top, and fitting it to the window moves no ant and breaks no grip. | Under rough handling, none jumps, and none is left crushed. The water bears a raft up. A strand stays on the twigs when the window is narrowed. Ants that are high up when it gets shorter fall just as they would have. |

That no spot on a twig lies beyond its tip is checked at run time, wherever the compiler can't prove it. Everything else is only tested: the behaviors below, how high a pinch reaches, the captions, the rest of the drawing and the controls. The scripts in test/ show in Chromium that the picture comes back after its GPU crashes, and that the mouse lets go at a right click or a move with no button down. No real menu is shown there, and a finger's long press is only a made-up event, so that fix is untested on a real phone.

## The pebbles

There are six, two of each size: 7 mm across and as heavy as 25 ants, 11 mm and 100, and 16 mm and 300. Each is either out or at its button. With none out, the ants behave as if there were none.

- A button sets one down in the middle of the gap, on the topmost ants or pebble there, or else drops it from the twigs' height. It's disabled when none is left, and while paused. One that sinks returns to its button, and starting over returns them all.
- A press on a pebble picks it up, and no ants. A tap knocks it. Pebbles rest on ants, twigs and each other, and stay in the picture.
- A linked ant grips a pebble with one of its six legs, within its reach, and lets go when that's overloaded or the pebble is sinking. Free ants walk over pebbles. Ants that are joined through one are one piece.
- No pebble hurts an ant, drags it under or hides it.
- **Load** is the weight of the pebbles that rest on, or are gripped by, ants that are joined to a twig or afloat, and of those that rest on a pebble that counts. One never counts while it's pinched, touching a twig, directly above a twig or wholly under water.
- **Best** is the most that the load has stayed at or above for five seconds of play, with nothing pinched. Starting over keeps it, and a change of gap clears it. Both figures show while a pebble is out or there's a best.

## How often the behaviors show

The material is chaotic, and the page picks a new seed each time. This is how many of 100 seeds showed each behavior. `stet test` tries six of them, and `stet build slow/trials.stet -o tmp/trials && tmp/trials` tries them all, in about ten minutes on four cores. Run that after a change to how the ants behave.

| | Laptop, 100 mm | Phone, 70 mm | 30 mm | 180 mm |
|-|-:|-:|-:|-:|
| A strand that's left alone holds for 30 seconds | 100 | 100 | 100 | 100 |
| It holds for two minutes (only in slow/) | 100 | 100 | 100 | 96 |
| It's a quarter thicker after 30 seconds | 100 | 100 | | 88 |
| It springs back from a tap | 100 | 100 | 98 | 100 |
| It flows under a slow pull, without parting | 99 | 100 | | 100 |
| A dropped ball spreads into a raft | 100 | 100 | 100 | 100 |
| A chain can be drawn from that to a twig | 100 | 100 | 100 | 100 |
| A clump can be drawn across, and stays | 96 | 100 | 100 | 86 |

At 30 mm the strand is a stout bridge from the start, so the blanks aren't expected. At 180 mm there are barely enough ants, and a strand can take minutes to become a bridge. The other tests of behavior are examples, with fixed seeds.

## Where the brief was silent

- Two ants hook claw to claw, so a grip takes a leg of each. An ant that's walking or being pinched needs no grip for that.
- An ant senses strain up to about nine body lengths away. With none to sense, a free ant roams, and at an edge it follows the edge. When it arrives, or has searched for 12 seconds, it steps to the nearest room and links up. Meanwhile it's violet, and counted as linking.
- The figures are counted twice a second, and at Pause, so they can be a moment behind the colors.
- The ants follow a few more habits, which were tuned by eye and aren't taken from real ones. They heave along a pull, and they trade grips faster when they're handled or afloat. Where a span is thin, a calm ant keeps a hold that bears weight. A free ant wades, but doesn't dive.
- Squeezing isn't hurt, so long as the ants spring back within two seconds of being let go. Several fingers on one spot can pack them up to three times as tightly as usual.
- The slider goes to 180 mm, as its hard end. There are barely enough ants for that, and about one strand in fifteen parts when that gap is closed again.
- Until the slider is used, the gap follows the window, from 70 mm on an upright phone to 100 mm on a sideways one. That can part a young strand, though rarely.
- Where the gap is under 70 mm, the ball is dropped from beneath the twigs, so that it doesn't catch on them.
- The ripples are only for show, and don't move the ants, so one can wash over them.
- The pond is 500 mm wide at most, so in a wider window a pinch stops short of the sides.
- The pond follows the window's width, and takes a moment to catch up with a resize. Until it has, the picture is drawn back to show all of it. While the page is paused, the edges and the twigs wait for Play.
- The pond is as tall as the picture, so a pinch gets as near to the top in any window. The twigs, the water and the starts keep their height above the bottom. If the window gets shorter, the top waits for any ants that are above it, held or falling, and the picture is drawn back until they've come down.
- A context menu ends the mouse's pinch with no tap, and so does a move with no button down. A pen counts as a mouse. The fingers and the keys keep their pinches, and a finger's long press on the picture opens no menu.
- If the browser loses the canvases and restores them, the picture is painted afresh, even while it's paused.
- For someone who has asked for reduced motion, the page starts paused.

## The code

It's all in site/src. The scripts in test/ drive Chromium directly, for what a page test has no step for.

| Files | What they have |
|-|-|
| colony, senses, pond | The rules, and their claims |
| world | One tick, which calls gripping, stirring, crawling and motion |
| census, pieces | The counts, and the name of what the ants have made |
| toy, hands, keys | The page's state and its input |
| app, stage, caption, toolbar, about | The views |
| paint/, legs, camera | The drawing |
| trials, experiments | The trials of the behaviors, which the page doesn't load |

The page uses Stet's look, icons, dialog and tooltips. It leaves out extra/gestures, which merges fingers into one pan or zoom, where each finger here needs its own pinch. It also leaves out widgets/shortcuts, which runs a command for each press, where the arrows here are held down.
