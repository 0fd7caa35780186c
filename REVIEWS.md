# Reviews

## 2027-01-09, of 248d1aa

**In Chromium,** I used the built page with a mouse, fingers and keys at about 20 window sizes, and resized it while playing and while paused. **Without the page,** I ran 800 random plays of drags, taps, pebbles, gaps and Hold tight, slow pulls and double clicks, squeezing and ramming with the switch on and off, turning a phone, and 40 strands left alone for ten minutes. Nothing panicked. In 3,700 frames of rough play on the page, the strain view always drew 400 ants, all in the pond, with at most six grips each and none between ants out of reach. I had no real phone.

### Bugs

1. **On a short upright phone, the figures lie on the ants and the twig, and can't be read.**
   - Input: open the page at 375 by 553 with a touch screen, which is about what a 375 by 667 phone has left between its browser's bars. Set down a small pebble.
   - Right: all seven figures can be read. README.md says that they fit on a phone, and the pebbles' ticket asked for that "without covering the twigs".
   - Seen: "load 25" and "best 0" are printed on the left twig and its heap, in brown on brown. "holding", "linking" and "grips" are lost in the heaps, with or without a pebble. It's much the same at 360 by 560, and at 360 by 512 the holding and grips counts are lost too. A 500 by 400 window has it as well. 320 by 568, which is tested, is just clear.
2. **With a finger near the top, the magnifier goes off the picture.**
   - Input: at 844 by 390 with a touch screen, turn on Magnifier, pinch the strand, and draw it up to 55 pixels from the top.
   - Right: it shows the ants under the finger, as it does lower down.
   - Seen: only an empty sliver of the glass is in the picture.
3. **The keys can't pick up a small pebble at the side of the picture.**
   - Input: at 1220 by 726, leave a small pebble on the right twig, 60 pixels from the window's edge. Widen the gap to 130 mm, so that it rides to the edge. Move the keys' ring as far right as it goes, level with the pebble, and press Space and then Up.
   - Right: the pebble comes along. It's inside the ring, and About says that the keys can pinch one.
   - Seen: it stays there, at all seven heights that I tried. The keys lifted it before the gap was widened, and the mouse still does.
4. **A narrower window loses the keys' ring.**
   - Input: at 1220 by 726, Tab to the picture, hold Right for three and a half seconds, and narrow the window to 500.
   - Right: the ring stays in the picture, as it does when the window gets shorter.
   - Seen: three seconds later the picture still has the focus, and there's no ring.

### For the owner to decide

- **Should the window be able to clear the best?** README.md says that it does, but it's the one thing that a player can lose. Earn a best at 390 by 664, pause, turn the phone and turn it back. The twigs never moved, and the best is 0. At 375 by 553, ten pixels more height clears it too.
- **Holding tight, squeezed ants don't spring back. Is that hurt?** README.md says that squeezing isn't, so long as they spring back within two seconds. I squeezed a clump onto its twig with five fingers, on 60 seeds. The most crowded ant had 6 others within 3 mm before, and 9 to 11 a minute after, on every seed. With the switch off it was back to 6 or 7 on 59. README.md's limit of 11 allows nearly all of that.
- **Should a raft that holds tight carry everything?** Press Drop, wait 20 seconds, turn the switch on, and set down all six pebbles, largest first. The best was 850 on 40 of 40 seeds. That's the most there is, and it stays when the switch is turned off, so there's no figure left to beat.
- **Should free ants walk along under a raft?** README.md says that they wade, but don't dive. Forty seconds after Drop, 43% of them are at or next to the greatest depth allowed, half a millimeter, in a row of bubbles beneath the raft. The test "once a ball has landed, no ant walks down under the raft" can't fail, since its limits are deeper than that.
- **Is it all right that a sideways phone scrolls?** At 667 by 300 the page is 322 high, so the last row of buttons is cut in half until it's scrolled to.

The other gaps that README.md names were about as it says. Turning a phone parted the span in 5 of 600 runs, though twice it was a minute-old bridge and not a young strand. Narrowing a laptop's window to a phone's parted a bridge in 4 of 100. Holding tight, a strand survived a 20 mm pull every time, and tore under a 40 mm pull three times in four.
