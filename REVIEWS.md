# Reviews

## 2027-01-09, of 038c43a

One small bug was found, in the sound. None was found in the bike's rules.

**Tried in Chromium, on the built page:** the mouse, the keys and several fingers, with drags that
end off the picture or are cancelled; Line up twice, by keyboard, under the brake, cut short and
after a reload; 100 changes over both wheels and 100 Undos, and Ctrl+Z from sliders, tabs and
buttons; slow motion; 14 odd or damaged links; widths from 300 to 1,390 pixels; and a sound that's
held up, at 60 to 240 frames a second.

**Tried on the rules, with random cards and spokes:** 2,400 Line ups while the pace, the pedal and
the cards were changing, and 1,200 after a run-down. Each took at most 1.2 seconds, and the wheels
were then within 1.5 notches of step. *Skips above* agreed with the skips at every depth, flat or
with three folds, over a minute's wear at five paces from 100 to 360.

### Bug: on a fast screen, a short hold-up of the sound loses snaps

- **Input.** Open a new page at 120 frames a second, and set the pace to 24. After 0.3 seconds, hold
  back the page's messages to the audio thread for 0.35 seconds, and then deliver them. Brake at one
  second. This was done with test/in_time.mjs's clock and recorder, with even frames, and not on a
  real fast screen.
- **The right answer.** Every snap on the board is heard, late. README.md says that no snap is lost
  unless the sound falls more than 0.45 seconds behind.
- **What it did.** The board showed 23 snaps, and 20 were heard. At 144 frames a second 21 of 24
  were heard, and at 240, 17 of 23. At 60, all 23 were.
- **It also happens at the first press,** if the sound's script is slow to load. With
  `audioWorklet.addModule` held for 0.4 seconds, 21 of 23 snaps were heard at 120 frames a second, 20
  at 144, and 18 at 240. At 60, all were.

### For the owner to decide

1. **Line up can move a still back wheel,** though the ticket says that it carries on as it was.
   README.md names this gap. Put 10 mm cards on *Seat stay* and *Fork*, choose 1:2, ride at 8 for two
   seconds, let it run down, and press *Line up*. The back wheel turned 49 notches, or 4 degrees. It
   moved in 16 of the 1,200 run-downs, by at most 5 degrees, and the wheels stayed in step.
2. **Choosing another belt during Line up sets a still bike going.** From rest at 1:1, press *Line
   up*, and 3:4 a tenth of a second later. Both wheels set off, the back one at 3.5 km/h, and the
   card was still ticking three seconds later. README.md says that the belt shares out the spin.
3. **Wheels that Line up leaves alone can be just out of step.** From six notches out, they were
   up to 7 out on a short ride and run-down, where the limit is 6.4. README.md names this gap too.
   The excess is under a millisecond at a pace of 8.
4. **On a phone, a scroll that begins on the close-up stops the wheel.** One swipe took a coasting
   wheel from 23.6 km/h to 0.3, since the touch counts as a hand on the tyre. The close-up lies
   between the pegs and the card's sliders.
5. **From 641 to 645 pixels wide,** the card's figures lose up to about 5 pixels off the right edge
   of their panel.
