# A Handful of Ants

Four hundred fire ants hang between two twigs above a puddle, linked into a material that springs back when it's tapped and flows when it's pulled. A sagging strand thickens into a bridge, and a dropped clump spreads into a raft.

- **Drag** to pinch some ants and draw them out. A quick yank tears off a handful. On a touch screen, each finger has its own pinch.
- **Click** to tap them.
- **With a keyboard,** Tab to the picture. The arrows move, Space pinches and lets go, and Enter taps.
- **Strand, Clump and Drop** start over, and **Gap** moves the twigs. **Strain** shows every grip and where the free ants are heading, and **Magnifier** looks closely.

It's written in Stet, whose pages are experimental. It has been tried only in Chromium.

    stet run --watch    # serves it at http://127.0.0.1:8080
    stet prove          # proves the claims
    stet test           # runs the tests, some of them in Chromium
    stet release        # writes the site to site/dist

## The rules

The physics only proposes moves and grips. A small type, `Colony`, decides, so its rules hold after every tick, whatever anyone does to the ants.

| Rule | What's proved | What's only tested |
|-|-|-|
| No ant has more than six grips. | That, counting the grips that others have on it. A grip is never refused if there are legs to spare and they reach. | Each ant is drawn with six legs. |
| An ant holds only what its legs reach. | Every grip is in reach, and a move drops just those that no longer are. | An overloaded hold is released before that. The legs that are drawn aren't too long. |
| Free ants head for the most strained place that they can sense. | The search finds the most strained ant in range, and finds none only if no strain there is strong enough to sense. | Free ants then turn toward it. A hanging strand is more strained than the heaps at its ends. |
| The number of ants never changes. | There are always 400, and the counts of holding, straining and free ants add up to that. | Each ant is in the right count, and the page shows them. |
| No ant is hurt. | No ant leaves the pond's bounds, or goes more than about two body lengths under water. | After rough handling, none is left crushed or sunk. |

Everything else is only tested: the springing and flowing, the bridges, chains and rafts, the captions, the drawing and the controls. The tests of how the ants behave use a few fixed seeds. The page picks a new seed each time, and now and then a strand parts by itself. In trials, that happened to about one opening strand in a hundred in its first 20 seconds.

## Where the brief was silent

- Two ants hook claw to claw, so a grip takes a leg of each. An ant that's walking or being pinched needs no grip for that.
- An ant senses strain up to about nine body lengths away. With none to sense, a free ant roams. When it arrives, or has searched for 12 seconds, it steps to the nearest room and links up.
- The ants follow a few more habits, which were tuned by eye and aren't taken from real ones. They heave along a pull, and they trade grips faster when they're handled or afloat.
- The ripples are only for show, and don't move the ants.
- The pond follows the window's width, and takes a moment to catch up with a resize.
- For someone who has asked for reduced motion, the page starts paused.

## The code

It's all in site/src.

| Files | What they have |
|-|-|
| colony, senses, pond | The rules, and their claims |
| world | One tick, which calls gripping, stirring, crawling and motion |
| census, pieces | The counts, and the name of what the ants have made |
| toy, hands, keys | The page's state and its input |
| app, stage, caption, toolbar, about | The views |
| paint/, legs, camera | The drawing |

The page uses Stet's look, icons, dialog and tooltips. It leaves out extra/gestures, which merges fingers into one pan or zoom, where each finger here needs its own pinch. It also leaves out widgets/shortcuts, which runs a command for each press, where the arrows here are held down.
