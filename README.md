# Card in the Spokes

This page is for anyone who once pegged a playing card to a bicycle. It gives you an upturned bike
and a deck of cards. Spin a wheel, and you hear the flicks blur into a motor's buzz and then slow
back into ticks. There are no recordings and no motor sound. Each snap is synthesized as a spoke
lets go of a card, and the buzz is only those snaps coming quickly.

It's written in Stet, whose pages are experimental, and it has only been tried in Chromium.

## A first ride

Run `stet run --watch`, which needs Node 22.15 or later, and open http://127.0.0.1:8080 with your
sound on. The bike is *Still*, and has the ace of spades pegged to its back wheel.

1. Slide *Steady pace* to 8 spokes a second. You hear eight even ticks a second, and each one lights
   a dot under its spoke on the board. The page says *Ticking*, 1.9 km/h and 8 snaps a second.
2. Press *Clave*. That leaves 10 of the 32 spokes, and their gaps turn the ticks into a rhythm.
3. Press *All in*, and slide the pace to 100. The ticks run together into a low note, and the page
   says *Buzzing*, 23.6 km/h and 100 snaps a second.
4. Slide the pace to off. Over about twenty seconds the note falls apart into ticks, as the page
   says *Fluttering* and then *Ticking*. The last spoke can't get past the card, so the wheel is
   *Rocking back*, and then it's *Still*.

From there, crank the pedal by hand, fold the card, or peg another on *Fork* and put a belt on.

To publish the page, `stet release` writes it to site/dist. Its sound needs https or localhost.

## What is proved, and what is only tested

A wheel turns in whole notches, 128 from one spoke to the next, and energy is counted in whole
nanojoules. So the bike's rules are exact. Each holds on both wheels, belted or not, and these are
the main ones that are proved:

- Each snap comes from exactly one spoke releasing a card, so a missing spoke leaves a gap.
- A card skips a spoke that passes while it's springing back, and no other.
- Cards never return more energy than the wheel gave them.
- A belt that's gripping never slips by more than a twentieth of the gap between spokes.
- Undo takes back the latest 100 changes of spokes exactly.

The rules below say just how far each proof goes. None says anything
about a call that overflows 64 bits, and those about a press or a frame rest on Stet's experimental
model of a page.

Whatever they don't call proved is only tested. That includes whether the controls do what they say,
whether and how fast a driven wheel turns, how much cards slow it and wear softens them, the rocking
at the end, what is heard, the figures and drawings, the links, and swipes and double clicks. No
test can say whether it sounds like a real card, and the sizes and forces were chosen for fun and
weren't measured.

    stet prove --thorough
    stet test --thorough --scripts    # needs Node, and `chromium` on the PATH or in CHROME_PATH

## The rules

### Turning the wheels

- Drag the pedal round, flick either tyre either way, hold <kbd>P</kbd>, or let *Steady pace* pedal
  for you. The pedals drive the back wheel, and *km/h* is its speed. The keyboard only drives that
  wheel, and only forward.
- Hold a tyre to stop that wheel, or <kbd>B</kbd> to stop both. There's one hand, so a second finger
  can't hold the other tyre. The brake also turns the pace off, and a pace that's chosen while it's
  held starts when it's let go.
- However quick a press is, the pedal pushes for 0.4 seconds of the bike's time, and the brake holds
  for 0.1. Using the other one, or a hand on the tyre, cuts that short for the wheel that it moves.
- While just one wheel turns, the word under the bike is about that one. So a bare wheel that's
  spinning is *Silent*, even with a card on the other.
- *Slow motion* is 40 times slower. The words and figures under the bike go by the bike's time, so
  they can then be 40 seconds old. A hidden tab pauses the bike and its sound.

It's proved that no wheel passes 360 spokes a second, and that whatever drives a wheel never pushes
it past the speed that it's aiming for. Only a hand on its tyre, the belt or *Line up* drives the
front wheel, and holding the brake asks both wheels to brake. It's only tested that the brake really
stops them, and that the back wheel isn't driven when the pace is off and nobody is pushing it.

### The cards

- There are six pegs, four at the back and two at the front. You can slide each card deeper, fold it
  stiffer, or deal a fresh one when it has gone soft. An empty deck is replaced.
- A fresh card starts straight and in reach, even if the one that it replaces was flung. A card
  that's taken off is gone, and Undo doesn't bring it back.
- You can drag a spoke past the card in the close-up. At speed a card skips, which drops its note by
  an octave, and *Slow motion* shows why.
- A card that's slid out from behind its spoke, or replaced, or whose spoke is pulled, gets free
  without a snap. A slap is a card swinging into the next spoke, which is quieter and isn't a snap.

**Each snap comes from exactly one spoke releasing a card.** It's proved that a card snaps just when
it's in reach, fully bent, and a spoke that's in the wheel moves on past its tip. At each notch,
either way, each spoke that gets past a card makes exactly one snap or skip, and a card never swings
back through a spoke. None of those is lost as a frame's are gathered. It's only tested that none is
added then, since the proof would allow a false pair, like a spoke going past and back.

**A card skips any spoke that passes before it has sprung back within reach.** It's proved that a
card never snaps while it's springing back, never skips at any other time, and isn't changed by a
skip. How long it's away is only tested. Wear lengthens that, and within one frame the proof allows
any time between the old length and the new.

**Cards never return more energy than the wheel gave them.** It's proved that what a card has given
back, with what it still holds, is never more than it took, and that the wheels get no more than
*Given back* counts. The wheels and cards together gain energy only while a wheel is driven, by the
pedals, the pace, a hand or *Line up*. With the belt off, that's so of each wheel with its own
cards. Changing the cards, the spokes or the belt adds none, even if you fold a bent card.

**Nothing but dealing a card or opening the page takes away wear, or brings a flung card back
early.** It's proved that sliding, folding, changing the spokes, choosing a belt and Undo leave a
card its wear, its record of energy and its time away, and that riding never lessens wear. Dealing a
card or taking one off leaves the others alone, and no other control makes a card or pegs one on.
It's only tested that no control puts back a saved copy of the whole bike.

### The spokes, and Undo

- The board shows the *Back* or the *Front* wheel, and its dots show what each spoke last did to
  each card. It opens on *Back*, and doesn't follow the chosen peg.
- Press a spoke to pull it out or put it back, or pick a pattern. On the back wheel, a pattern also
  sets a pace to suit it, even if its spokes are already in.
- *Undo* takes back one spoke, a pattern, *Random* or *All in*. So does <kbd>Ctrl</kbd>+<kbd>Z</kbd>
  or <kbd>Cmd</kbd>+<kbd>Z</kbd>, once for each press however long it's held. There's no redo, and
  Undo doesn't reach past a reload or the opening of a link.
- Taking back a pattern on the back wheel also brings back the pace from before it, even if that's
  off. It does so only if the pace is the pattern's at that moment, whatever it has been meanwhile.

**Taking back every change, up to 100, gives exactly the spokes that you began with.** It's proved
that the latest 100 changes over both wheels are remembered, and that a press which changes no spoke
isn't counted. A change touches only the wheel on the board, and a pattern on the front leaves the
pace alone. Each Undo takes back the latest, turns the board to that wheel and leaves the belt
alone. It changes the pace just when it takes back a pattern whose pace is still set. It's only
tested that a pattern remembers the right paces, and that no other control makes Undo forget.

### The belt

- A belt turns the wheels together. At 3:2 the front turns three times for every two of the back, so
  the back goes no faster than 240 spokes a second.
- It grips at once, so the wheels share their speed. Choosing the one that's on does nothing.
- Its buttons take <kbd>Tab</kbd> and then <kbd>Enter</kbd> or <kbd>Space</kbd>, since arrow keys
  would grip with each belt on the way.

**The belt never slips.** It's proved that however long the ride, and whichever way, the wheels keep
to its ratio within a twentieth of a gap, which is 6.4 notches. It keeps its grip until you choose
another belt or *Off*, or press *Line up*. Choosing a belt makes neither wheel jump and changes no
card, and taking it off leaves each wheel at its speed. The speeds that it gives as it grips are
only tested. So is that belted wheels move at all, and that unbelted ones don't affect each other.

### Line up

- *Line up* turns the front wheel into step with the back, whether they're still or turning. Then,
  going forward, front spoke 1 snaps a 6 mm card on *Fork* just as back spoke 1 snaps one on *Seat
  stay*. That comes at every turn of the back wheel at 1:1, every second turn at 1:2 and 3:2, and
  every fourth at 3:4.
- It needs a belt. It does nothing while the brake or a tyre is held, or if the wheels are in step.
- The belt lets go, and is drawn faded, for at most two seconds of the bike's time. Meanwhile a
  turning back wheel feels only its own cards, and still keeps to 240 at 3:2. A still one is held
  still, unless it's pedalled.
- It's a hand on the front wheel, so the cards there snap and wear. It takes the shorter way, except
  that a fast wheel is always held back, since it may have no speed to spare.
- A card that's left bent may nudge the wheels once the belt has gripped. So on a still bike it ends
  by working the front wheel to and fro until its cards are straight, and the two seconds can start
  again if you change the front cards or spokes meanwhile. It doesn't free a back card, or any card
  on a turning bike.
- Another belt or *Off*, the brake or a hand on a tyre ends it early. The front wheel is left
  spinning, and a belt shares that out, which can set a still bike going. Pedalling, a new pace, the
  belt that's already on and a second press don't end it.

**Lined-up wheels stay in step, however long the ride, until another belt is chosen.** It's proved
that when *Line up* finishes, the belt grips within a notch of the right place without disturbing
the back wheel, and that from there the wheels never stray by more than 6.4 notches. It does nothing
if the belt is off, or gripped within six notches of that place, and wheels that are left alone like
that may stray a little past the 6.4. Another belt, the brake or a hand on a tyre does end it. It's
only tested that it finishes in time, that the cards really snap together at that place, and that it
won't start under the brake or a hand.

**It changes none of your choices, and leaves a still back wheel where it was, unless a back card
was leaning on a spoke.** It's proved that neither the press nor any frame changes the spokes, the
ratio, the pace or what Undo would take back, and that ending it early keeps the spokes, and the
ratio unless you chose another. While the belt has let go, a back wheel that isn't pedalled gets no
energy. If that wheel is still and its cards are straight as the belt lets go, it stays at that very
notch until someone drives a wheel, whatever is done to the cards or the spokes, and even after the
belt has gripped. That leaves out ending it early or choosing another belt. It's only tested that
the front cards do come straight, and that a turning back wheel carries on as it was.

### The sound

- The front cards are heard further to the left. *Mute* drops the snaps, and doesn't save them up.
- A late sound is hurried, so that no snap is lost. The buzz is up to two semitones sharp until the
  snaps are on time again, which takes up to twenty seconds.
- If it falls more than 0.45 seconds behind its usual short lag, as when the browser holds it up,
  the snaps that it missed are dropped. That's so however fast the screen is.
- Below ten frames a second the bike runs slow, and the sound has gaps.

**Each snap is heard once and on time.** It's proved that each frame hands the speaker its snaps and
slaps once, in order, with nothing for a skip, and that nothing else hands it any. From there on
it's only tested. The tests compare the synth with a plain mix, listen to it for ticks, gaps and
pitch, and hold it up for as long as 0.45 seconds at 10 to 1,000 frames a second. The scripts record
the built page, where each snap has to be heard once, in rhythm, and within a tenth of a second of
its dot. They time that by their own clock, so they say nothing of a machine that can't keep up.

### Links

- *Copy link* shares both wheels' spokes, each card's depth and folds, the belt, and how belted
  wheels stand to each other. Those reach the address within a third of a second, and so last
  through a reload.
- A link doesn't keep wear, speed, the cards' faces, or how the wheels stand with the belt off.
- One that's copied during or after *Line up* opens with the wheels in step. One from before there
  was a belt opens with a full, bare front wheel.

### Fingers and double clicks

These are only tested, and phones were only emulated.

- **A swipe that scrolls the page changes nothing on the bike,** even if it starts on the close-up
  or a slider. A swipe on the bike's picture never scrolls, so a phone is best held upright.
- A finger on the close-up takes hold of the wheel once it has been still for 0.3 seconds, or has
  gone 16 pixels sideways, and from then on it doesn't scroll. A quicker tap there does nothing. A
  slider moves when the finger has gone as far sideways, or is lifted.
- A browser allows no sound until the first touch has ended. If that touch turns a wheel, the remark
  under the bike asks you to lift your finger.
- **The second press of a double click works no other control.** That applies when the first press
  moves its control, and the second comes within half a second and 8 pixels, or 40 for a finger.
  Quick presses on one control all count, and so do those on neighbors that have stayed put.

## The code

To follow the bike, start at site/src/tick.stet. To follow the proof of one rule, start at its file
in site/src/claims.

| In site/src | What's there |
|-|-|
| sides, wheel, card, belt, line_up, wheels | The parts of the bike, and their claims |
| bike, tick | The whole bike: what can be done to it, and how it runs |
| claims/ | A file for each rule's argument: crossings, timing, energy, wear and stillness |
| rider, deck, patterns, changes, tally | The rider's pushes, the deck, the patterns, Undo's list and the recent snaps |
| setup, lacing_text, sharing | A bike as text, and the address |
| hits, voice, synth, unsent, speaker | From snaps to samples, and out to the audio thread |
| garage, garage/ | The page's state, its frame loop, and what each control does |
| stage, scenery, moving_parts, pegged_card, layout | The picture of the bike |
| close_up, curve | The close-up |
| finger, drag_picture, scroll_lock, slider, double_press | Telling a press that's meant from a swipe or a double click |
| app, controls, readout, board, card_panel | The rest of the page |
| *.tests | The tests, which share bike_helpers and page_helpers |

The scripts in test/ try the built page in Chromium, for what a page test can't hear or do.

The page uses Stet's look, icons, tabs and toasts, and widgets/shortcuts for Undo's keys. That runs
a command at a press, so it isn't used for P and B, which are held. The page leaves out these parts:

- extra/undo restores one whole value and keeps its steps private, where this Undo only sometimes
  restores the pace, and its claims have to read the steps.
- extra/gestures pans and zooms, where these drags go round an axle or leave the page to scroll.
- widgets/range_slider has two thumbs.
- extra/data_table sorts and filters, where the board is only a row of switches.
- Tabs choose each item that the arrow keys pass, so *Belt* and *Back* / *Front* are the look's
  segmented buttons.
