// The spokes and the cards, written as text that fits in an address.
//
// That has a mark for each spoke, and then the peg, depth and folds of each card, as in "_0.6.0".
import ./bike { Bike }
import ./card { Depth, Folds, Peg }
import ./patterns { parse_lacing }
import ./wheel { Lacing, full_lacing }

pub const usual_depth = 6

pub data Clipping { peg: Peg, depth: Depth, folds: Folds }

pub data Setup { lacing: Lacing, clippings: List<Clipping> }

pub const first_setup = Setup {
  lacing: full_lacing,
  clippings: [Clipping { peg: :seat_stay, depth: usual_depth, folds: 0 }],
}

pub fn Setup.of_bike(bike: Bike) -> Setup {
  clippings = Peg.all.filter_map(peg => {
    card = try bike.card_at(peg)
    Clipping { peg, depth: card.depth, folds: card.folds }
  })

  Setup { lacing: bike.wheel(:back).lacing, clippings }
}

pub fn Setup.code(self) -> Text {
  spokes = @lacing.map(is_in => if is_in { "x" } else { "." }).join("")
  spokes + @clippings.map(it => "_{Int(it.peg)}.{it.depth}.{it.folds}").join("")
}

pub fn Setup.parse(code: Str) -> Setup? {
  parts = code.split('_').list()
  lacing = try parse_lacing(try parts.first())
  var clippings = List<Clipping>()
  for part in parts[1..] {
    clipping = try parse_clipping(part)
    if clippings.any(other => other.peg == clipping.peg) { return none }
    clippings.push(clipping)
  }

  Setup { lacing, clippings }
}

fn parse_clipping(part: Str) -> Clipping? {
  [peg, depth, folds] = part.split('.').list() else return none
  Clipping {
    peg: try Peg.all.get(try peg.to_int()),
    depth: try Depth.of(try depth.to_int()),
    folds: try Folds.of(try folds.to_int()),
  }
}
