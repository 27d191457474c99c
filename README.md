# Card in the Spokes

An upturned bicycle and a deck of cards, in a web page. Spin the wheel, and hear the flicks blur
into a motor's buzz and then slow back into ticks. There are no recordings and no motor sound. Each
snap is synthesized as a spoke lets go of a card, and the buzz is only those coming quickly.

It's written in Stet, whose pages are experimental. It has only been tried in Chromium.

    stet run --watch    # serves it at http://127.0.0.1:8080, with Node 22.15 or later
    stet release        # writes the site to site/dist. The sound needs https or localhost.

## How to use it

- **Spin it.** Drag the pedal round, flick the tyre either way, or hold <kbd>P</kbd>. *Steady pace*
  pedals for you. Hold the tyre or <kbd>B</kbd> to stop. The brake also turns the pace off.
- **Pull spokes out** on the board, or pick a pattern, which also sets a pace to suit it. The dots
  show what each spoke last did to each card.
- **Peg on up to four cards.** Slide each one deeper, fold it stiffer, or deal a fresh one when it
  has gone soft. An empty deck is replaced.
- **Look closely.** Drag a spoke past the card in the close-up. Or go fast enough for the card to
  skip, which drops the note by an octave, and turn on *Slow motion* to see why.
- **Let it run down.** The last spoke can't get past the card, which rocks the wheel back.
- **Copy link** shares your spokes, and each card's depth and folds. They're kept in the address, so
  they last through a reload. Wear, speed and the cards' faces aren't kept.

## The rules

The wheel turns in whole notches, 128 from one spoke to the next, and energy is counted in whole
nanojoules. So the rules are exact. The proofs say nothing about a call that overflows 64 bits.

**Each snap comes from exactly one spoke releasing a card, so a missing spoke leaves a gap.**
It's proved that a card snaps just when it's in reach, fully bent, and a spoke moves on past its
tip. The snap names that spoke, which is one that's in the wheel, and it puts the card out of reach.
At each notch, each card's snap is reported once. That a whole run has one snap or skip for each
spoke that passes, and that each snap is heard once and on time, is only tested.

**A card skips any spoke that passes before it has sprung back within reach.**
It's proved that a spoke which passes a card that's out of reach is skipped, and doesn't change the
card, and that no spoke gets past a card that's in reach without a snap. It's also proved that the
card stays out of reach for just its recovery time. How long that time is, is only tested.

**Cards never return more energy than the wheel gave them.**
It's proved that what a card has given back, with what it still holds, is never more than it took,
and that the wheel gets no more than the cards' books show. The wheel and cards together never gain
energy unless someone drives them: not by running, and not by folding a bent card, sliding it,
changing cards or changing spokes.

**The rest is tested, and not proved.** That's how much cards slow the wheel, how wear softens them,
the rocking at the end, the controls, the figures and drawings, and the links. The tests listen to
the synth's samples for ticks, gaps and pitch, and test/listen.mjs checks that the built page is
heard in Chromium. No test can say whether it sounds like a real card.

    stet prove --thorough
    stet test --thorough --scripts

## Where the brief is silent

- A card that's drawn out from behind its spoke, or whose spoke is pulled, springs back without a
  snap.
- A slap is the card swinging into the next spoke, just after a snap. It's a quieter sound, and
  isn't counted as a snap.
- A hidden tab pauses the bike and its sound.
- The sizes and forces were chosen to be fun, and weren't measured from a bicycle.

## The code

| In site/src | |
|-|-|
| wheel, card, bike | The rules and their claims |
| rider, deck, patterns, setup, tally | The rest of what has no vars or views |
| hits, voice, synth, speaker | From snaps to samples, and out to the audio thread |
| garage | The page's state and its frame loop |
| stage, scenery, moving_parts, pegged_card, layout | The picture of the bike |
| close_up, curve | The close-up |
| app, controls, readout, board, card_panel, sharing | The rest of the page |

It uses Stet's look, icons, tabs and toasts. It leaves out widgets/shortcuts, which runs a command
at a press, where these keys are held. It leaves out extra/gestures, which pans and zooms, where
these drags go round an axle. And it leaves out extra/data_table, since the board is a row of
switches with nothing to sort or filter.
