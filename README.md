# Card in the Spokes

An upturned bicycle and a deck of cards, in a web page. Spin the wheel, and hear the flicks blur
into a motor's buzz and then slow back into ticks. There are no recordings and no motor sound. Each
snap is synthesized as a spoke lets go of a card, and the buzz is only those coming quickly.

It's written in Stet, whose pages are experimental. It has only been tried in Chromium.

    stet run --watch    # serves it at http://127.0.0.1:8080, with Node 22.15 or later
    stet release        # writes the site to site/dist. The sound needs https or localhost.

## How to use it

- **Spin it.** Drag the pedal round, flick either tyre either way, or hold <kbd>P</kbd>. *Steady
  pace* pedals for you. The pedals drive the back wheel, and *km/h* is its speed. Hold a tyre to
  stop that wheel, or <kbd>B</kbd> to stop both. The brake also turns the pace off. The keyboard
  only drives the back wheel, and only forward.
- **Put the belt on,** and the wheels turn together. At 3:2 the front turns three times for every
  two of the back. A belt grips at once, so the wheels share their speed, and taking it off leaves
  each at its own. Neither passes 360 spokes a second, so at 3:2 the back goes no faster than 240.
- **Line up,** beside *Belt*, turns the front wheel into step with the back, whether they're still
  or turning. Then, going forward, front spoke 1 snaps a 6 mm card on *Fork* just as back spoke 1
  snaps one on *Seat stay*, to within a twentieth of the gap between spokes. That comes at every
  turn of the back wheel at 1:1, every second turn at 1:2 and 3:2, and every fourth at 3:4. The belt
  lets go for at most two seconds of the bike's time, while the back wheel carries on as it was.
  Choosing another belt or *Off*, braking, or taking hold of a tyre ends it early, with the belt as
  chosen. It needs a belt, and does nothing to wheels that are already in step.
- **Pull spokes out** on the board, which shows the *Back* or the *Front* wheel. Or pick a pattern,
  which on the back also sets a pace to suit it. The dots show what each spoke last did to each
  card.
- **Undo** takes back the latest change of spokes: one spoke, a pattern, *Random* or *All in*. So
  does <kbd>Ctrl</kbd>+<kbd>Z</kbd> or <kbd>Cmd</kbd>+<kbd>Z</kbd>. It reaches back 100 changes over
  both wheels, and turns the board to the one that it changes. It leaves the belt alone, doesn't
  reach past a reload or the opening of a link, and has no redo. A press that left the spokes as
  they were isn't a change. Taking back a pattern on the back wheel also brings back the pace from
  before it, even if that's off, so long as the pace is still the one that the pattern set.
- **Peg on up to six cards,** four at the back and two at the front, which are heard further to the
  left. Slide each one deeper, fold it stiffer, or deal a fresh one when it has gone soft. An empty
  deck is replaced.
- **Look closely.** Drag a spoke past the card in the close-up. Or go fast enough for the card to
  skip, which drops the note by an octave, and turn on *Slow motion* to see why.
- **Let it run down.** The last spoke can't get past the card, which rocks the wheel back.
- **Copy link** shares both wheels' spokes, each card's depth and folds, the belt, and how the
  belted wheels stand to each other. They reach the address within a third of a second, and so last
  through a reload. Wear, speed and the cards' faces aren't kept. A link from before there was a
  belt opens with a full, bare front wheel.

## The rules

A wheel turns in whole notches, 128 from one spoke to the next, and energy is counted in whole
nanojoules. So the rules are exact. Each holds on both wheels, belted or not. The proofs say nothing
about a call that overflows 64 bits.

**Each snap comes from exactly one spoke releasing a card, so a missing spoke leaves a gap.**
It's proved that a card snaps just when it's in reach, fully bent, and a spoke moves on past its
tip. The snap names that spoke, which is one that's in its wheel. At each notch, whichever way the
wheel turns and whatever drives it, there's exactly one snap or skip for each spoke that gets past a
card, and a card never swings back through a spoke. Over a whole run, it's proved that each spoke
which ends up past a card was reported, and that any further reports of it come in pairs, as when it
goes past and comes back. That there are no false pairs is only tested. A card that's slid out
or replaced gets free without a snap.

**A card skips any spoke that passes before it has sprung back within reach.**
It's proved that a skipped spoke doesn't change the card, and that in any run, and from one run to
the next, a card never snaps during its recovery time and never skips outside it. Wear lengthens
that time, so the claim about a run allows anything from its length at the start to its length at
the end. Sliding, folding and changing spokes don't bring a card back early or keep it away longer.
How long the recovery time is, is only tested.

**Cards never return more energy than the wheel gave them.**
It's proved that what a card has given back, with what it still holds, is never more than it took.
At each notch the wheels get no more than the cards' books show, except from a person who's driving
one, and then it ends no faster than they're turning. The wheels and cards together never gain
energy unless someone drives them: not by running, and not by folding a bent card, sliding it,
changing cards, changing spokes, or putting on, changing or taking off the belt. With the belt off,
that's so of each wheel with its own cards, whatever is done to the other. *Line up* counts as
driving the front wheel, and it's proved that the back one gains nothing from it while the belt has
let go. It's proved too that nothing else drives the front wheel but a hand on its tyre or the belt,
even in slow motion, and that a held brake is on both wheels. Telling from the keys and the pointer
what's being held is only tested, and so is that the brake stops them.

**The belt never slips.**
It's proved that however long the ride, and whichever way, the front wheel has turned the belt's
ratio times as far as the back since it gripped, to within a twentieth of the gap between spokes,
and that it keeps that grip until another belt is chosen or it lets go for *Line up*. It's proved
too that choosing a belt moves neither wheel and changes no card, that taking it off leaves each
wheel at its speed, and that no wheel passes 360 spokes a second. The speeds that a belt gives as it
grips are only tested. So is that belted wheels move at all, and that with the belt off neither
affects the other.

**Wheels that have been lined up stay in step, however long the ride, until another belt is chosen.**
It's proved that when *Line up* finishes, the belt grips within a notch of the right place without
disturbing the back wheel, and that from there the wheels never stray by more than a twentieth of a
gap. It's proved too that it leaves the bike alone if the belt is off or gripped within six notches
of that place, and that another belt, the brake or a hand on a tyre ends it. Wheels that it leaves
alone may be near the limit of 6.4, and pass it for a moment while a card rocks them. That it
finishes within two seconds is only tested. So is that the cards really snap together at that place,
that the back wheel carries on as it was, and that a link opens in step, though the sum for the link
is proved.

**Lining up never changes the spokes, the belt's ratio, the pace, or what Undo would take back.**
That's proved of the press, and of every frame after it. Ending it early is proved to keep the
spokes and the ratio, unless that's by choosing another.

**Taking back every change, up to 100, gives exactly the spokes that you began with.**
It's proved that the latest 100 changes to either wheel are remembered, that a press which changes
no spoke isn't, and that each Undo takes back the latest one, so taking them all back ends at the
first spokes. It's proved too that a change touches only the wheel on the board, that a pattern on
the front leaves the pace alone, and that Undo turns the board to the wheel that it changes, leaves
the belt alone, and changes the pace just when it takes back a pattern whose pace is still set.
That a pattern remembers the right paces, and that no other control makes Undo forget, are only
tested. So are the button and the keys.

**Nothing but dealing a card or opening the page takes away wear, or brings a flung card back early.**
Sliding a card, folding it or changing the spokes leaves it the same card. It keeps its wear and its
record of energy taken and given back, and if it's flung, it stays away just as long. It's proved
that sliding, folding, setting the spokes, choosing a belt and Undo keep all of that, that running
never lessens wear, and that dealing a card or taking one off leaves the other cards alone. The
compiler checks that no other control, now or later, makes a card or pegs one on. That none puts
back a saved copy of the whole bike is only tested, by pressing the page's buttons with a worn card
on either wheel.

The claims on the page's state, for all the rules above, rest on Stet's model of a page, which is
experimental.

**Each snap is heard once and on time.**
It's proved that only the frame loop runs the bike or hands the speaker a clip, and that it hands
over each run's clip once, with one hit for each snap or slap, in order, and none for a skip. The
claims about the frame loop rest on Stet's model of a page, which is experimental. The proof stops
at the speaker, and when each hit comes and how it sounds are only tested:

- The synth is compared with a plain mix, sample by sample. Other tests listen to it for ticks,
  gaps and pitch, for each of the six pegs, for a slap that's softer than its snap, and for the
  dullness of a worn card. Others stop the page or the sound at random, and check that the snaps
  get back in time.
- test/in_time.mjs records the built page in Chromium at 8 spokes a second, with four cards on the
  back wheel, and then with cards on both and a belt. Each snap has to be heard once, in rhythm, and
  within a tenth of a second of its dot on the board. That runs on the script's own clock, so it
  says nothing of a machine that can't keep up.
- test/listen.mjs checks in real time that the page is heard, and that Mute or the brake ends that.

No test can say whether it sounds like a real card.

**The rest is tested, and not proved.** That's whether and how fast a driven wheel turns, how much
cards slow it, how much wear softens them, the rocking at the end, the controls, the figures and
drawings, and the links. The scripts need Node, and `chromium` on the PATH or in CHROME_PATH.

    stet prove --thorough
    stet test --thorough --scripts

## Where the brief is silent

- A card that's drawn out from behind its spoke, or whose spoke is pulled, springs back without a
  snap, since no spoke let go of it.
- A slap is the card swinging into the next spoke, just after a snap. It's a quieter sound, and
  isn't counted as a snap.
- However quick a press is, the pedal pushes for 0.4 seconds of the bike's time, and the brake holds
  for 0.1. Using the other one, or a hand on the tyre, cuts that short for the wheel that it moves.
- There's one hand, so a second finger can't hold the other tyre.
- Choosing the belt that's already on does nothing. Its buttons take <kbd>Tab</kbd> and then
  <kbd>Enter</kbd> or <kbd>Space</kbd>, since arrow keys would grip with each belt on the way.
- *Line up* is a hand on the front wheel, so the cards there snap and wear as it turns. It takes the
  shorter way, except that a fast wheel is always held back, since it may have no speed to spare.
- While the belt has let go, a turning back wheel feels only its own cards, and at 3:2 it still goes
  no faster than 240. A still one is held still, unless it's pedalled.
- From rest, *Line up* ends by working the front wheel to and fro, to leave its cards straight. A
  bent one would push both wheels once the belt had gripped. A back card that was already leaning on
  its spoke may still do so then, if a front one had been holding it.
- The belt is drawn faded while it has let go.
- Ended early, it leaves the front wheel spinning as it was, and a belt shares that out as usual.
- Pedalling, changing the pace, choosing the belt that's already on and pressing *Line up* again
  don't end it. Pressing it while the brake or a tyre is held does nothing.
- A link that's copied while the wheels are being lined up opens with them in step.
- The board opens on *Back*, and doesn't follow the chosen peg.
- While just one wheel turns, the word under the bike is about that one. So a bare wheel that's
  spinning is *Silent*, even with a card on the other.
- With the belt off, a link doesn't keep how the wheels stand.
- A pace that's chosen while the brake is held starts when it's let go.
- Holding <kbd>Ctrl</kbd>+<kbd>Z</kbd> down takes back only one change, since there's no redo.
- Undo goes by what the pace is now, so one that was moved and then moved back still counts as the
  pattern's. A pattern whose spokes are already in sets its pace, and leaves nothing to undo.
- A card that's taken off is gone, and Undo doesn't bring it back.
- A hidden tab pauses the bike and its sound.
- A fresh card starts straight and in reach, even if the one that it replaces was flung.
- A late sound is hurried, so that no snap is lost. The buzz is up to two semitones sharp until the
  snaps are on time again, which takes up to twenty seconds. Only if it falls more than 0.45 seconds
  behind, as when the browser holds it up, are the snaps that it missed dropped.
- The sound needn't be right below ten frames a second. There the bike runs slow, and the sound has
  gaps.
- The sizes and forces were chosen to be fun, and weren't measured from a bicycle.

## The code

| In site/src | |
|-|-|
| sides, wheel, belt, wheels, line_up, card, bike | The rules and their claims |
| history, timing | What a run's events have to say, for the claims alone |
| rider, deck, patterns, changes, setup, tally | The rest of what has no vars or views |
| hits, voice, synth, speaker | From snaps to samples, and out to the audio thread |
| garage | The page's state and its frame loop |
| stage, scenery, moving_parts, pegged_card, layout | The picture of the bike |
| close_up, curve | The close-up |
| app, controls, readout, board, card_panel, sharing | The rest of the page |

It uses Stet's look, icons, tabs and toasts, and widgets/shortcuts for Undo's keys. That runs a
command at a press, so it isn't used for P and B, which are held. The page leaves out extra/undo,
which restores one whole value and keeps its steps private, where this Undo only sometimes restores
the pace, and its claims have to read the steps. It leaves out extra/gestures, which pans and zooms,
where these drags go round an axle. And it leaves out extra/data_table, since the board is a row of
switches with nothing to sort or filter. *Belt* and *Back* / *Front* are the look's segmented
buttons, and not tabs, which choose each item that the arrow keys pass.
