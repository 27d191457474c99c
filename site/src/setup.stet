// The spokes, the cards and the belt, written as text that fits in an address.
//
// That has a mark for each back spoke, and then a dash and the front ones unless they're all in.
// Next come the peg, depth and folds of each card, as in "_0.6.0". A belt is last, with its ratio
// and how the wheels stand to each other, as in "_b1.700".
import ./belt { Ratio }
import ./bike { Bike }
import ./card { Card, Depth, Folds, Peg, usual_depth }
import ./deck { Deck }
import ./lacing_text { parse_lacing, write_lacing }
import ./sides { Both, both }
import ./wheel { Lacing, Notch, full_lacing }
import ./wheels { Wheels }

pub data Clipping { peg: Peg, depth: Depth, folds: Folds }

pub data Belting { ratio: Ratio, front_at: Notch }

pub data Setup { lacings: Both<Lacing>, clippings: List<Clipping>, belting: Belting? = none }

pub const first_setup = Setup {
  lacings: both(full_lacing),
  clippings: [Clipping { peg: :seat_stay, depth: usual_depth, folds: 0 }],
}

// A still bike, whose cards are dealt from `deck` in the order that they're listed.
pub fn Setup.to_bike(self, edit deck: Deck) -> Bike {
  var bike = Bike(@lacings, front_at: @belting?.front_at else 0)
  bike.set_belt(@belting?.ratio)
  for it in @clippings { bike.clip(Card(it.peg, deck.draw(), it.depth, it.folds)) }
  bike
}

pub fn Setup.of_bike(bike: Bike) -> Setup {
  clippings = Peg.all.filter_map(peg => {
    card = try bike.card_at(peg)
    Clipping { peg, depth: card.depth, folds: card.folds }
  })

  Setup { lacings: bike.lacings(), clippings, belting: belting_of(bike.wheels) }
}

fn belting_of(wheels: Wheels) -> Belting? {
  ratio = try wheels.ratio()
  Belting { ratio, front_at: ratio.front_at(try wheels.offset()) }
}

pub fn Setup.code(self) -> Text {
  var code = write_lacing(@lacings.back)
  if @lacings.front != full_lacing { code.add("-{write_lacing(@lacings.front)}") }
  for it in @clippings { code.add("_{Int(it.peg)}.{it.depth}.{it.folds}") }
  if @belting is some(it) { code.add("_b{Int(it.ratio)}.{it.front_at}") }
  code
}

pub fn Setup.parse(code: Str) -> Setup? {
  (rest, belt) = code.cut_text("_b")
  parts = rest.split('_').list()
  (back, front) = (try parts.first()).cut('-')
  var setup = Setup {
    lacings: Both { back: try parse_lacing(back), front: full_lacing },
    clippings: [],
  }

  if front is some(text) { setup.lacings.front = try parse_lacing(text) }
  for part in parts[1..] {
    clipping = try parse_clipping(part)
    if setup.clippings.any(other => other.peg == clipping.peg) { return none }
    setup.clippings.push(clipping)
  }

  if belt is some(text) { setup.belting = try parse_belting(text) }
  setup
}

fn parse_belting(part: Str) -> Belting? {
  [ratio, front_at] = part.split('.').list() else return none
  Belting {
    ratio: try Ratio.all.get(try ratio.to_int()),
    front_at: try Notch.of(try front_at.to_int()),
  }
}

fn parse_clipping(part: Str) -> Clipping? {
  [peg, depth, folds] = part.split('.').list() else return none
  Clipping {
    peg: try Peg.all.get(try peg.to_int()),
    depth: try Depth.of(try depth.to_int()),
    folds: try Folds.of(try folds.to_int()),
  }
}
