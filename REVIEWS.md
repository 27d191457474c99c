# Reviews

## 2027-01-09, of 038c43a

One small bug was found, in the sound. None was found in the bike's rules.

**Tried in Chromium, on the built page:** the mouse, the keys and several fingers, with drags that
end off the picture or are cancelled; Line up twice, by keyboard, under the brake, cut short and
after a reload; 100 changes over both wheels and 100 Undos, and Ctrl+Z from sliders, tabs and
buttons; slow motion; 14 odd or damaged links; widths from 300 to 1,390 pixels; and a sound that's
held up, at 60 to 240 frames a second.

**Tried on the rules, with random cards and spokes:** 2,400 Line ups while the pace, the pedal and
the cards were changing, and 1,200 after a run-down. Each took at most 1.2 seconds, and the wheels
were then within 1.5 notches of step. *Skips above* agreed with the skips at every depth, flat or
with three folds, over a minute's wear at five paces from 100 to 360.

### Bug: on a fast screen, a short hold-up of the sound loses snaps

- **Input.** Open a new page at 120 frames a second, and set the pace to 24. After 0.3 seconds, hold
  back the page's messages to the audio thread for 0.35 seconds, and then deliver them. Brake at one
  second. This was done with test/in_time.mjs's clock and recorder, with even frames, and not on a
  real fast screen.
- **The right answer.** Every snap on the board is heard, late. README.md says that no snap is lost
  unless the sound falls more than 0.45 seconds behind.
- **What it did.** The board showed 23 snaps, and 20 were heard. At 144 frames a second 21 of 24
  were heard, and at 240, 17 of 23. At 60, all 23 were.
- **It also happens at the first press,** if the sound's script is slow to load. With
  `audioWorklet.addModule` held for 0.4 seconds, 21 of 23 snaps were heard at 120 frames a second, 20
  at 144, and 18 at 240. At 60, all were.

### For the owner to decide

1. **Line up can move a still back wheel,** though the ticket says that it carries on as it was.
   README.md names this gap. Put 10 mm cards on *Seat stay* and *Fork*, choose 1:2, ride at 8 for two
   seconds, let it run down, and press *Line up*. The back wheel turned 49 notches, or 4 degrees. It
   moved in 16 of the 1,200 run-downs, by at most 5 degrees, and the wheels stayed in step.
2. **Choosing another belt during Line up sets a still bike going.** From rest at 1:1, press *Line
   up*, and 3:4 a tenth of a second later. Both wheels set off, the back one at 3.5 km/h, and the
   card was still ticking three seconds later. README.md says that the belt shares out the spin.
3. **Wheels that Line up leaves alone can be just out of step.** From six notches out, they were
   up to 7 out on a short ride and run-down, where the limit is 6.4. README.md names this gap too.
   The excess is under a millisecond at a pace of 8.
4. **On a phone, a scroll that begins on the close-up stops the wheel.** One swipe took a coasting
   wheel from 23.6 km/h to 0.3, since the touch counts as a hand on the tyre. The close-up lies
   between the pegs and the card's sliders.
5. **From 641 to 645 pixels wide,** the card's figures lose up to about 5 pixels off the right edge
   of their panel.

## 2027-01-09, a second look, of ca0e4e2

One more small bug was found, in the card panel. Again none was found in the bike's rules. The code
hasn't changed since the review above, so all that it lists is still open.

**Tried in Chromium, in real time:** double clicks and double taps; Back to the page, with and
without the browser's cache; a second finger on another peg while one holds the close-up; a phone on
its side; forced colors; plain http; sound at 8,000 to 96,000 samples a second, with buffers of up
to 0.19 seconds, and suspended and resumed; and eight minutes at top speed with six cards, which
stayed audible and used about 5 MB throughout. With the processor six times slower, that bike still
had 22 frames a second. The phones and tablets were emulated.

**Tried on the built page, with a scripted clock:** 9,000 random presses at 11 to 140 frames a
second. The chosen card never gave back more than it took, no missing spoke had a dot, and all 180
stops ended with both wheels still. Neither 300 run-downs with six cards nor 24 Line ups from rest
showed a false *Skipping*. The 107 tests that `stet test --js` can run pass as JavaScript too.

### Bug: a double click on *Peg a card here* folds the card

- **Input.** On a new page at 1366 by 768, choose *Fork*, and double-click the middle of *Peg a card
  here*.
- **The right answer.** A flat, 6 mm card is on the fork, as after one press or two separate ones.
  The person never aimed at another control.
- **What it did.** The card had 2 folds, which makes it 2.6 times as stiff, and the link ended in
  `_4.6.2`. The second click had landed on *Fold it stiffer*. Toward the button's left it gave 1
  fold, and toward its right, 3. *Undo* doesn't take that back, and *Fresh card* keeps the folds.
- It was the same with 80 to 300 ms between the clicks, at 1920 by 1080, and with a double tap at
  390 and 820 pixels wide.

### For the owner to decide

1. **On a phone that's on its side, the controls are hard to get to.** At 844 by 340 the first
   screen has only the header and the top of the bike. A swipe on the picture never scrolls, and may
   spin a wheel. One from the header went 35 pixels. The way down is by the 21-pixel margins.
2. **On a phone, the first crank is silent until the finger lifts.** On a new page, holding *Hold to
   pedal* for four seconds showed *Buzzing* and 241 snaps a second, with no sound. Dragging the
   pedal round, as the chalk asks, does the same. The browser allows no sound until a touch ends,
   but the page doesn't say so or ask for a tap first.
3. **In slow motion, the words under the bike are up to 40 seconds out of date.** Ride a 10 mm card
   at 300, turn *Slow motion* on, and give it 3 folds. The skips were gone from the board within 5
   seconds, but it still said *Skipping* after 35. Braking from 100 in slow motion showed *Still*,
   0.0 km/h and 79 snaps a second together. README.md doesn't say that these go by the bike's time.
