# Card in the Spokes

An upturned bicycle and a deck of cards, in a web page. Spin the wheel, and hear the flicks blur
into a motor's buzz and then slow back into ticks. There are no recordings and no motor sound. Each
snap is synthesized as a spoke lets go of a card, and the buzz is only those coming quickly.

It's written in Stet, whose pages are experimental. It has only been tried in Chromium.

    stet run --watch    # serves it at http://127.0.0.1:8080, with Node 22.15 or later
    stet release        # writes the site to site/dist. The sound needs https or localhost.

## How to use it

- **Spin it.** Drag the pedal round, flick either tyre either way, or hold <kbd>P</kbd>. *Steady
  pace* pedals for you. The pedals drive the back wheel, and *km/h* is its speed. Hold a tyre to
  stop that wheel, or <kbd>B</kbd> to stop both. The brake also turns the pace off. The keyboard
  only drives the back wheel, and only forward.
- **Put the belt on,** and the wheels turn together. At 3:2 the front turns three times for every
  two of the back. A belt grips at once, so the wheels share their speed, and taking it off leaves
  each at its own. Neither passes 360 spokes a second, so at 3:2 the back goes no faster than 240.
- **Line up,** beside *Belt*, turns the front wheel into step with the back, whether they're still
  or turning. Then, going forward, front spoke 1 snaps a 6 mm card on *Fork* just as back spoke 1
  snaps one on *Seat stay*, to within a twentieth of the gap between spokes. That comes at every
  turn of the back wheel at 1:1, every second turn at 1:2 and 3:2, and every fourth at 3:4. The belt
  lets go for at most two seconds of the bike's time, while the back wheel carries on as it was. On
  a still bike, those start again if you change the front cards or spokes meanwhile. Choosing
  another belt or *Off*, braking, or taking hold of a tyre ends it early, with the belt as chosen.
  It needs a belt, and does nothing to wheels that are already in step.
- **Pull spokes out** on the board, which shows the *Back* or the *Front* wheel. Or pick a pattern,
  which on the back also sets a pace to suit it. The dots show what each spoke last did to each
  card.
- **Undo** takes back the latest change of spokes: one spoke, a pattern, *Random* or *All in*. So
  does <kbd>Ctrl</kbd>+<kbd>Z</kbd> or <kbd>Cmd</kbd>+<kbd>Z</kbd>. It reaches back 100 changes over
  both wheels, and turns the board to the one that it changes. It leaves the belt alone, doesn't
  reach past a reload or the opening of a link, and has no redo. A press that left the spokes as
  they were isn't a change. Taking back a pattern on the back wheel also brings back the pace from
  before it, even if that's off, so long as the pace is still the one that the pattern set.
- **Peg on up to six cards,** four at the back and two at the front, which are heard further to the
  left. Slide each one deeper, fold it stiffer, or deal a fresh one when it has gone soft. An empty
  deck is replaced.
- **Look closely.** Drag a spoke past the card in the close-up. Or go fast enough for the card to
  skip, which drops the note by an octave, and turn on *Slow motion* to see why. There the words
  and figures under the bike go by the bike's time, and so can be 40 seconds old.
- **On a phone,** swipe up or down to scroll, even from the close-up or a slider. A finger on the
  close-up takes hold of the wheel once it has been still for 0.3 seconds, or has gone 16 pixels
  sideways, and from then on it doesn't scroll. A quicker tap there does nothing. A slider moves
  when the finger has gone as far sideways, or is lifted. A swipe on the bike's picture never
  scrolls, so a phone is best held upright. A browser allows no sound until the first touch has
  ended, so if that one turns a wheel, the remark under the bike asks you to lift your finger.
- **Let it run down.** The last spoke can't get past the card, which rocks the wheel back.
- **Copy link** shares both wheels' spokes, each card's depth and folds, the belt, and how the
  belted wheels stand to each other. They reach the address within a third of a second, and so last
  through a reload. Wear, speed and the cards' faces aren't kept. A link from before there was a
  belt opens with a full, bare front wheel.

## The rules

A wheel turns in whole notches, 128 from one spoke to the next, and energy is counted in whole
nanojoules. So the rules are exact. Each holds on both wheels, belted or not.

These limits apply to all the proofs below:

- It's only tested that the buttons, the keys and the pointer do what they say.
- What's proved about a press or a frame rests on Stet's model of a page, which is experimental.
- They say nothing about a call that overflows 64 bits.

**Each snap comes from exactly one spoke releasing a card, so a missing spoke leaves a gap.**

- Proved: a card snaps just when it's in reach, fully bent, and a spoke moves on past its tip. That
  spoke is one that's in the wheel.
- Proved: at each notch, whichever way the wheel turns, each spoke that gets past a card makes
  exactly one snap or skip. A card never swings back through a spoke.
- Proved: none of those is lost as a frame's snaps and skips are gathered. That no extra ones are
  added is only tested, since the proof would allow a false pair, like a spoke going past and back.

A card that's slid out or replaced gets free without a snap.

**A card skips any spoke that passes before it has sprung back within reach.**

- Proved: a card never snaps while it's springing back, and never skips at any other time. A skipped
  spoke doesn't change it.
- Only tested: how long it takes to spring back. Wear lengthens that, and within one frame the proof
  allows any time between the old length and the new.

**Cards never return more energy than the wheel gave them.**

- Proved: what a card has given back, with what it still holds, is never more than it took. The
  wheels get no more from it than *Given back* counts.
- Proved: the wheels and cards together gain energy only while a wheel is driven, by the pedals, the
  pace, a hand or *Line up*. With the belt off, that's so of each wheel with its own cards. Whatever
  drives a wheel never pushes it past the speed that it's aiming for.
- Proved: changing the cards, the spokes or the belt adds no energy, even if you fold a bent card.
- Proved: only a hand on its tyre, the belt or *Line up* drives the front wheel, even in slow motion.
  *Line up* gives no energy to a back wheel that isn't being pedalled, while the belt has let go.
- Proved: holding the brake asks both wheels to brake.
- Only tested: that the back wheel isn't driven when the pace is off and nobody is pushing it, and
  that the brake really stops the wheels.

**The belt never slips.**

- Proved: however long the ride, and whichever way, the wheels keep to the belt's ratio, to within a
  twentieth of the gap between spokes. It keeps its grip until you choose another belt or *Off*, or
  press *Line up*.
- Proved: choosing a belt makes neither wheel jump and changes no card, and taking it off leaves
  each wheel at its speed. No wheel passes 360 spokes a second.
- Only tested: the speeds that a belt gives as it grips, that belted wheels move at all, and that
  with the belt off neither affects the other.

**Wheels that have been lined up stay in step, however long the ride, until another belt is chosen.**

- Proved: when *Line up* finishes, the belt grips within a notch of the right place, without
  disturbing the back wheel. From there the wheels never stray by more than a twentieth of a gap,
  which is 6.4 notches.
- Proved: it does nothing if the belt is off, or already within six notches of the right place.
  Wheels that are left alone like that may stray a little past the 6.4.
- Proved: choosing another belt, pressing the brake or taking hold of a tyre ends it.
- Only tested: that it finishes within two seconds, that the cards really snap together at that
  place, and that the back wheel carries on as it was, pedalled or not. So is that it won't start
  while the brake is held, and that a link opens in step.

**Lining up a still bike leaves the back wheel where it was, unless a back card was already leaning
on a spoke.**

- Proved: if the back wheel is still and its cards are straight when the belt lets go, it stays at
  that very notch until someone drives a wheel. That's so after the belt has gripped again too, and
  whatever is done to the cards or the spokes meanwhile.
- That leaves out ending it early, or choosing another belt, which shares out the front wheel's
  spin.
- Only tested: that the front cards do come straight, which the belt waits for.

**Lining up never changes the spokes, the belt's ratio, the pace, or what Undo would take back.**

- Proved: all of that, for the press and for every frame after it.
- Proved: ending it early keeps the spokes, and the ratio unless you chose another. The brake turns
  the pace off then, as it always does.

**Taking back every change, up to 100, gives exactly the spokes that you began with.**

- Proved: the latest 100 changes, over both wheels, are remembered, and each Undo takes back the
  latest. A press that changes no spoke isn't counted.
- Proved: a change touches only the wheel on the board, and a pattern on the front leaves the pace
  alone.
- Proved: Undo turns the board to the wheel that it changes, and leaves the belt alone. It changes
  the pace just when it takes back a pattern whose pace is still set.
- Only tested: that a pattern remembers the right paces, and that no other control makes Undo forget.

**Nothing but dealing a card or opening the page takes away wear, or brings a flung card back early.**

- Proved: sliding, folding, changing the spokes, choosing a belt and Undo leave it the same card. It
  keeps its wear and its record of energy, and if it's flung, it stays away just as long.
- Proved: riding never lessens wear. Dealing a card or taking one off leaves the others alone, and
  no other control makes a card or pegs one on.
- Only tested: that no control puts back a saved copy of the whole bike.

**Each snap is heard once and on time.**

It's proved that each frame hands the speaker its snaps and slaps once, in order, with nothing for a
skip, and that nothing else hands it any. The proof stops there. That each one is then heard, and
when, and how it sounds, are only tested.

- The synth is compared with a plain mix, sample by sample. Other tests listen to it for ticks,
  gaps and pitch, for each of the six pegs, for a slap that's softer than its snap, and for the
  dullness of a worn card. Others stop the page or the sound at random, and check that the snaps
  get back in time.
- test/in_time.mjs records the built page in Chromium at 8 spokes a second, with four cards on the
  back wheel, and then with cards on both and a belt. Each snap has to be heard once, in rhythm, and
  within a tenth of a second of its dot on the board. That runs on the script's own clock, so it
  says nothing of a machine that can't keep up.
- Tests hold the sound up for as long as 0.45 seconds, at 10 to 1,000 frames a second, and hear
  every snap. test/held_up.mjs holds up the built page's for 0.35, at 60 to 240, and also as it's
  loading.
- test/listen.mjs checks in real time that the page is heard, and that Mute or the brake ends that.
  It also checks that a phone's first touch is silent, with the remark, and is heard once it lifts.

No test can say whether it sounds like a real card.

**A swipe that scrolls the page changes nothing on the bike.**

That's only tested, on an emulated phone. The tests swipe from each control, and from the close-up
and the sliders in wavering, slanting and slow ways. test/gliding.mjs catches a page that's still
gliding.

**The second press of a double click works no other control.**

That's only tested, by pressing each control twice wherever the first press moves it away.

**The rest is tested, and not proved.** That's whether and how fast a driven wheel turns, how much
cards slow it, how much wear softens them, the rocking at the end, the controls, the figures and
drawings, and the links. The scripts need Node, and `chromium` on the PATH or in CHROME_PATH.

    stet prove --thorough
    stet test --thorough --scripts

## Where the brief is silent

- A card that's drawn out from behind its spoke, or whose spoke is pulled, springs back without a
  snap, since no spoke let go of it.
- A slap is the card swinging into the next spoke, just after a snap. It's a quieter sound, and
  isn't counted as a snap.
- However quick a press is, the pedal pushes for 0.4 seconds of the bike's time, and the brake holds
  for 0.1. Using the other one, or a hand on the tyre, cuts that short for the wheel that it moves.
- There's one hand, so a second finger can't hold the other tyre.
- Choosing the belt that's already on does nothing. Its buttons take <kbd>Tab</kbd> and then
  <kbd>Enter</kbd> or <kbd>Space</kbd>, since arrow keys would grip with each belt on the way.
- *Line up* is a hand on the front wheel, so the cards there snap and wear as it turns. It takes the
  shorter way, except that a fast wheel is always held back, since it may have no speed to spare.
- While the belt has let go, a turning back wheel feels only its own cards, and at 3:2 it still goes
  no faster than 240. A still one is held still, unless it's pedalled.
- From rest, *Line up* ends by working the front wheel to and fro, to leave its cards straight, and
  does that again if a change has left one bent. A bent one would push both wheels once the belt had
  gripped. A back card that was already leaning on its spoke may still do so then, if a front one
  had been holding it.
- On a turning bike, a card that *Line up* leaves bent may nudge the wheels afterward.
- The belt is drawn faded while it has let go.
- Ended early, it leaves the front wheel spinning as it was, and a belt shares that out as usual.
- Pedalling, changing the pace, choosing the belt that's already on and pressing *Line up* again
  don't end it. Pressing it while the brake or a tyre is held does nothing.
- A link that's copied while the wheels are being lined up opens with them in step.
- The board opens on *Back*, and doesn't follow the chosen peg.
- While just one wheel turns, the word under the bike is about that one. So a bare wheel that's
  spinning is *Silent*, even with a card on the other.
- With the belt off, a link doesn't keep how the wheels stand.
- A pace that's chosen while the brake is held starts when it's let go.
- Holding <kbd>Ctrl</kbd>+<kbd>Z</kbd> down takes back only one change, since there's no redo.
- Undo goes by what the pace is now, so one that was moved and then moved back still counts as the
  pattern's. A pattern whose spokes are already in sets its pace, and leaves nothing to undo.
- When a press moves its control, a second press within half a second and in the same place works no
  other control. That place is within 8 pixels for a mouse, and 40 for a finger. Quick presses on
  one control all count, and so do those on neighbors that have stayed put, such as two spokes.
- A card that's taken off is gone, and Undo doesn't bring it back.
- A hidden tab pauses the bike and its sound.
- A fresh card starts straight and in reach, even if the one that it replaces was flung.
- A late sound is hurried, so that no snap is lost. The buzz is up to two semitones sharp until the
  snaps are on time again, which takes up to twenty seconds. Only if it falls more than 0.45 seconds
  behind, as when the browser holds it up, are the snaps that it missed dropped. That's on top of
  its usual short lag, and is so however fast the screen is.
- The sound needn't be right below ten frames a second. There the bike runs slow, and the sound has
  gaps.
- The sizes and forces were chosen to be fun, and weren't measured from a bicycle.

## The code

| In site/src | |
|-|-|
| sides, wheel, belt, wheels, line_up, card, bike | The rules and their claims |
| history, timing | What a run's events have to say, for the claims alone |
| rider, deck, patterns, changes, setup, tally | The rest of what has no vars or views |
| hits, voice, synth, unsent, speaker | From snaps to samples, and out to the audio thread |
| garage | The page's state and its frame loop |
| stage, scenery, moving_parts, pegged_card, layout | The picture of the bike |
| close_up, curve | The close-up |
| finger, slider, double_press | Telling a press that is meant from a swipe or a double click |
| app, controls, readout, board, card_panel, sharing | The rest of the page |

It uses Stet's look, icons, tabs and toasts, and widgets/shortcuts for Undo's keys. That runs a
command at a press, so it isn't used for P and B, which are held. The page leaves out extra/undo,
which restores one whole value and keeps its steps private, where this Undo only sometimes restores
the pace, and its claims have to read the steps. It leaves out extra/gestures, which pans and zooms,
where these drags go round an axle or leave the page to scroll. It leaves out widgets/range_slider,
which has two thumbs. And it leaves out extra/data_table, since the board is a row of
switches with nothing to sort or filter. *Belt* and *Back* / *Front* are the look's segmented
buttons, and not tabs, which choose each item that the arrow keys pass.
