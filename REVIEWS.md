# Reviews

## 2027-01-09, of 248d1aa

**In Chromium,** I used the built page with a mouse, fingers and keys at about 20 window sizes, and resized it while playing and while paused. **Without the page,** I ran 800 random plays of drags, taps, pebbles, gaps and Hold tight, slow pulls and double clicks, squeezing and ramming with the switch on and off, turning a phone, and 40 strands left alone for ten minutes. Nothing panicked. In 3,700 frames of rough play on the page, the strain view always drew 400 ants, all in the pond, with at most six grips each and none between ants out of reach. I had no real phone.

### Bugs

1. **On a short upright phone, the figures lie on the ants and the twig, and can't be read.**
   - Input: open the page at 375 by 553 with a touch screen, which is about what a 375 by 667 phone has left between its browser's bars. Set down a small pebble.
   - Right: all seven figures can be read. README.md says that they fit on a phone, and the pebbles' ticket asked for that "without covering the twigs".
   - Seen: "load 25" and "best 0" are printed on the left twig and its heap, in brown on brown. "holding", "linking" and "grips" are lost in the heaps, with or without a pebble. It's much the same at 360 by 560, and at 360 by 512 the holding and grips counts are lost too. A 500 by 400 window has it as well. 320 by 568, which is tested, is just clear.
2. **With a finger near the top, the magnifier goes off the picture.**
   - Input: at 844 by 390 with a touch screen, turn on Magnifier, pinch the strand, and draw it up to 55 pixels from the top.
   - Right: it shows the ants under the finger, as it does lower down.
   - Seen: only an empty sliver of the glass is in the picture.
3. **The keys can't pick up a small pebble at the side of the picture.**
   - Input: at 1220 by 726, leave a small pebble on the right twig, 60 pixels from the window's edge. Widen the gap to 130 mm, so that it rides to the edge. Move the keys' ring as far right as it goes, level with the pebble, and press Space and then Up.
   - Right: the pebble comes along. It's inside the ring, and About says that the keys can pinch one.
   - Seen: it stays there, at all seven heights that I tried. The keys lifted it before the gap was widened, and the mouse still does.
4. **A narrower window loses the keys' ring.**
   - Input: at 1220 by 726, Tab to the picture, hold Right for three and a half seconds, and narrow the window to 500.
   - Right: the ring stays in the picture, as it does when the window gets shorter.
   - Seen: three seconds later the picture still has the focus, and there's no ring.

### For the owner to decide

- **Should the window be able to clear the best?** README.md says that it does, but it's the one thing that a player can lose. Earn a best at 390 by 664, pause, turn the phone and turn it back. The twigs never moved, and the best is 0. At 375 by 553, ten pixels more height clears it too.
- **Holding tight, squeezed ants don't spring back. Is that hurt?** README.md says that squeezing isn't, so long as they spring back within two seconds. I squeezed a clump onto its twig with five fingers, on 60 seeds. The most crowded ant had 6 others within 3 mm before, and 9 to 11 a minute after, on every seed. With the switch off it was back to 6 or 7 on 59. README.md's limit of 11 allows nearly all of that.
- **Should a raft that holds tight carry everything?** Press Drop, wait 20 seconds, turn the switch on, and set down all six pebbles, largest first. The best was 850 on 40 of 40 seeds. That's the most there is, and it stays when the switch is turned off, so there's no figure left to beat.
- **Should free ants walk along under a raft?** README.md says that they wade, but don't dive. Forty seconds after Drop, 43% of them are at or next to the greatest depth allowed, half a millimeter, in a row of bubbles beneath the raft. The test "once a ball has landed, no ant walks down under the raft" can't fail, since its limits are deeper than that.
- **Is it all right that a sideways phone scrolls?** At 667 by 300 the page is 322 high, so the last row of buttons is cut in half until it's scrolled to.

The other gaps that README.md names were about as it says. Turning a phone parted the span in 5 of 600 runs, though twice it was a minute-old bridge and not a young strand. Narrowing a laptop's window to a phone's parted a bridge in 4 of 100. Holding tight, a strand survived a 20 mm pull every time, and tore under a 40 mm pull three times in four.

## 2027-01-09, of 1b0e628

The code is as it was for the review above, so I looked elsewhere, and didn't try its bugs again.

**In Chromium,** I tried dark mode, forced colors, a window 3,840 wide, a processor slowed four times, leaving the page and going Back, the slider across resizes, drags that end on a button or outside the window, starting over in mid-drag, a second finger on the buttons, and very short key presses. Its memory stayed at about 4 MB for three minutes. **Without the page,** I ran all three starts at every gap from 30 to 180 mm, with Hold tight on and off. I also ran 420 loads of one to four pebbles, watching the load at every tick, all six at the narrowest gap, a large one left on a heap, sliding the gap under a bridge, 20 quick clicks, and rafts, clumps and bridges left for eight minutes. Nothing panicked, and no ant was crushed wherever I checked. In 40 runs of turning Hold tight on in mid-play, every crawling ant had linked up within 30 seconds. I had no real phone, and no GPU.

### Bugs

1. **A pebble that's set down on another pebble isn't set down gently.**
   - Input: at 1220 by 726, leave the strand for 30 seconds, and set down a small pebble. Five seconds later, set down a large one.
   - Right: it sinks in gradually, as it does on bare ants. The pebbles' ticket says that a button sets one down "gently … on the topmost ants or pebble", and README.md that "the ants take the weight gradually, over two seconds".
   - Seen: the bridge plunges under it at once, and often bounces back. In three tries of four on the page, it was 12 to 17 mm down after a second. On bare ants it was 7 to 9 mm down then, and still sinking at three seconds. Without the page, the medians of 100 seeds were 15 mm and 8 mm. The bridge still carried both on 95 of them.
2. **A short press of an arrow doesn't move the keys' ring.**
   - Input: Tab to the picture, and press Right 20 times, letting it up at once, as a program that types for someone can.
   - Right: the ring moves. README.md says that the arrows move it, and doesn't say that they have to be held for any time.
   - Seen: the picture heard all 20, and the ring never moved. Presses of 50 ms all worked at full speed, but with the processor slowed four times, 10 of 20 did nothing.

### For the owner to decide

- **Should the buttons work while a finger holds the ants?** At 390 by 664, pinch the strand, and tap Hold tight, Pause or a pebble's button with another finger. Nothing happens, since Chromium makes no click of a second finger. So on a phone you can't pause a stretch to look at it, or switch to Hold tight in mid-pull.
- **Should the magnifier hide a pinch's mark?** Turn it on, Tab to the picture, and press Space. The glass covers both the keys' ring and the white circle of the pinch. Space both pinches and lets go, so nothing shows which it just did until the ants are moved.
- **Should Pause rest the machine?** Paused, the page still paints 60 frames a second. That kept its main thread 72% busy here, against 92% in play, and it will be less with a GPU. Someone who has asked for reduced motion starts that way.
- **Should the key to the colors last in a high-contrast theme?** With forced colors, the dots beside holding, straining, free and linking are all black or all white, and the stones on the pebbles' buttons vanish. At 900 by 600 those buttons then say only "25", "100" and "300", and how many are left. The switches do stay gold.
