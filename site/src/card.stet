// A playing card that's pegged to the frame, with its tip in the spokes.
//
// The tip moves in the wheel's notches. A spoke carries it along until it has bent as far as it
// can, and then it slips off with a snap, and is flung out of the spokes' reach for a moment.
import ./deck { Face }
import ./sides { Side }
import ./wheel { Spoke, Way, Wheel, notches_per_gap, notches_per_turn }

// A wheel's pegs are evenly out of step with its spokes, so that cards of one depth take turns to
// snap. Links name a peg by its place in this table.
pub table Peg | label: Str   | side: Side | notch: Int {
  seat_stay   | "Seat stay"  | :back      | 1440
  chain_stay  | "Chain stay" | :back      | 2144
  rack_front  | "Rack front" | :back      | 960
  rack_back   | "Rack back"  | :back      | 512
  fork        | "Fork"       | :front     | 784
  mudguard    | "Mudguard"   | :front     | 1744
}

pub const max_depth_mm = 10
pub const max_folds = 3

// A card goes on an empty peg this many millimeters deep.
pub const usual_depth = 6

// Each snap wears a card by the number of notches that it was bent.
pub const worn_out = 4_000_000

// How many millimeters the tip reaches into the spokes.
pub type Depth = Int where 1 <= it <= max_depth_mm
pub type Folds = Int where 0 <= it <= max_folds
pub type Wear = Int where 0 <= it <= worn_out

// The force of a new, flat card, for each notch that it's bent.
pub const flat_stiffness = 1500

// Card stock isn't a perfect spring, and gives back only this much of what it lets go of.
const percent_returned = 70

// A card is out of reach only while it's flung. After that it's swinging back, until a spoke stops
// it or it's straight.
pub type Pose = flung(ticks_left: Int) | swinging | settled

// What one notch of the wheel's turn does to a card.
pub type Contact = untouched | bent | eased | snapped(Spoke) | skipped(Spoke)

pub type Card {
  pub readonly peg: Peg,
  pub readonly face: Face,
  pub readonly depth: Depth,
  pub readonly folds: Folds,
  pub readonly wear: Wear = 0,
  pub readonly pose: Pose = :settled,
  // How many notches forward of straight the tip is.
  pub readonly bend: Int = 0,
  // The energy that it has taken from the wheel in all, that it has given back, and that it holds.
  pub readonly taken: Int = 0,
  pub readonly returned: Int = 0,
  pub readonly stored: Int = 0,
}
  // A card never returns more energy than the wheel gave it.
  claim 0 <= @returned and 0 <= @stored and @returned + @stored <= @taken
  claim @bend.abs() <= slip_bend(@depth)
  claim if @bend == 0 { @stored == 0 }
  claim if @pose is :flung(ticks) { ticks > 0 }
  // Only a spoke flings a card, and only time brings it back.
  claim every pub method except [meet, spring] { @pose == old @pose }
  // Only a spoke wears it or trades energy with it.
  claim every pub method except [meet] {
    @wear == old @wear and @taken == old @taken and @returned == old @returned
  }

pub fn Card.new(peg: Peg, face: Face, depth: Depth, folds: Folds) -> Card {
  Card { peg, face, depth, folds }
}

// How far a card bends before it slips off. From 6 mm on that's more than the gap between two
// spokes, so the next one is already there to be slapped.
pub fn slip_bend(depth: Depth) -> Int { 40 + 16 * depth }

pub fn Card.tip(self) -> Int { @peg.notch + @bend }

// This goes up by one when `spoke` gets to the far side of the tip, and down by one when it gets
// back, whichever of the two moved. It only looks at where they are, and not at how they meet.
pub spec fn Card.laps(self, spoke: Spoke, travel: Int) -> Int {
  (travel - spoke * notches_per_gap - (@peg.notch + @bend) - 1).floor_div(notches_per_turn)
}

// Each fold adds four fifths, and a card that's worn out has lost seven tenths.
pub fn Card.stiffness(self) -> Int {
  claim 0 < result <= 4 * flat_stiffness

  folded = flat_stiffness + flat_stiffness * 4 / 5 * @folds
  folded * (1000 - 700 * @wear / worn_out) / 1000
}

// How many ticks a snap flings it out of reach for. A deep card goes further, and a soft one comes
// back more slowly.
pub fn Card.recovery(self) -> Int {
  claim result > 0

  (slip_bend(@depth) + 100) * 225 / (100 * @stiffness()).isqrt()
}

// How many more ticks it's out of reach for.
pub spec fn Card.ticks_away(self) -> Int {
  if @pose is :flung(ticks) { ticks } else { 0 }
}

// A card that's softer never comes back sooner.
pub proof fn wear_slows(fresh: Card, worn: Card) {
  require worn.depth == fresh.depth and worn.folds == fresh.folds and worn.wear >= fresh.wear
  claim worn.stiffness() <= fresh.stiffness()
  claim worn.recovery() >= fresh.recovery()
}

// What the wheel's next notch will do to this card.
pub fn Card.contact(self, wheel: Wheel) -> Contact {
  outward_bend = @bend * wheel.way.sign
  if wheel.spoke_beside(@tip(), wheel.way.opposite()) is some(spoke) {
    if @pose is :flung(_) { return :skipped(spoke) }
    return if outward_bend == slip_bend(@depth) { :snapped(spoke) } else { :bent }
  }

  if @pose is :flung(_) or outward_bend >= 0 { return :untouched }
  if wheel.spoke_beside(@tip(), wheel.way) is none { :untouched } else { :eased }
}

// The energy that the wheel's next notch will cost it. That's negative if the card is leaning on a
// spoke that's giving way.
pub fn Card.toll(self, wheel: Wheel) -> Int {
  match @contact(wheel) {
    :bent if @bend * wheel.way.sign >= 0 => @stiffness() * (@bend.abs() + 1)
    :eased => -(@last_notch_energy() * percent_returned / 100)
    else => 0
  }
}

// Follows the wheel through its next notch. Call this just before the wheel rolls.
pub fn Card.meet(edit self, wheel: Wheel) -> Contact {
  // This is the spoke that's about to sweep over the tip, if there is one.
  spec sweeping = wheel.spoke_beside(old @tip(), wheel.way.opposite())
  spec was_in_reach = old @pose is not :flung(_)
  spec was_fully_bent = old @bend == wheel.way.sign * slip_bend(old @depth)

  claim result == old @contact(wheel) and @peg == old @peg
  claim if result is not :snapped(_) { @pose == old @pose }
  claim @recovery() >= old @recovery()

  // A snap is that one spoke letting go of a card that it has bent all the way. The card is then
  // out of reach, so it can't snap again until it has sprung back.
  claim every spoke: Spoke {
    (result == :snapped(spoke)) == (sweeping == some(spoke) and was_in_reach and was_fully_bent)
  }

  claim if result is :snapped(spoke) { wheel.lacing[spoke] and @pose == :flung(@recovery()) }

  // A card that's out of reach skips that spoke and feels nothing. One that's in reach is never
  // passed without a snap.
  claim every spoke: Spoke {
    (result == :skipped(spoke)) == (sweeping == some(spoke) and not was_in_reach)
  }

  claim if not was_in_reach { identical(self, old self) }
  claim if was_in_reach and sweeping is not none and not was_fully_bent {
    @bend == old @bend + wheel.way.sign
  }

  claim notices_each_crossing(old self, self, wheel)

  // The toll is what goes in the card's books, and the card holds no more than it's paid.
  claim @taken == old @taken + max(old @toll(wheel), 0)
  claim @returned == old @returned + max(-(old @toll(wheel)), 0)
  claim @stored - old @stored <= old @toll(wheel)

  claim @wear
    == if result is :snapped(_) { min(old @wear + slip_bend(@depth), worn_out) } else { old @wear }

  contact = @contact(wheel)
  toll = @toll(wheel)
  match contact {
    :bent if toll > 0 => {
      @bend += wheel.way.sign
      @taken += toll
      @stored += toll
    }
    :bent | :eased => {
      @straighten()
      @returned -= toll
    }
    :snapped(_) => {
      spec fresh = self
      @wear = min(@wear + slip_bend(@depth), worn_out)
      proof wear_slows(fresh, self)
      @pose = :flung(@recovery())
    }
    :skipped(_) | :untouched => {}
  }

  contact
}

// No spoke goes through the card unnoticed as `wheel` rolls on, and none is noticed that didn't get
// past it.
pub spec fn notices_each_crossing(was: Card, now: Card, wheel: Wheel) -> Bool {
  every spoke: Spoke {
    gained = now.laps(spoke, wheel.travel + wheel.way.sign) - was.laps(spoke, wheel.travel)
    if wheel.lacing[spoke] { gained == wheel.way.sign * was.contact(wheel).passes(spoke) }
  }
}

pub spec fn Contact.passes(self, spoke: Spoke) -> Int {
  if self == :snapped(spoke) or self == :skipped(spoke) { 1 } else { 0 }
}

// Lets a tick pass, in which a card that no spoke is holding springs back. Returns true if it has
// just swung into a spoke, which is the slap that follows a snap.
pub fn Card.spring(edit self, wheel: Wheel) -> Bool {
  claim if old @pose is :flung(ticks) {
    @pose == if ticks > 1 { :flung(ticks - 1) } else { :swinging }
  } else {
    @pose is not :flung(_)
  }

  claim @stored <= old @stored and @peg == old @peg and @recovery() == old @recovery()

  // It never swings through a spoke.
  claim every spoke: Spoke {
    if wheel.lacing[spoke] { @laps(spoke, wheel.travel) == old @laps(spoke, wheel.travel) }
  }

  // A snap has at most one slap.
  claim if result { old @pose == :swinging and @pose == :settled }
  claim if old @pose == :settled { @pose == :settled }

  if @pose is :flung(ticks) {
    @pose = if ticks > 1 { :flung(ticks - 1) } else { :swinging }
    return false
  }

  toward_straight = if @bend > 0 { Way.backward } else { Way.forward }
  if @bend != 0 and wheel.spoke_beside(@tip(), toward_straight) is none {
    @straighten()
    return false
  }

  has_slapped = @pose == :swinging and @bend != 0
  @pose = :settled
  has_slapped
}

// Slides the card in or out and folds it. Neither adds to the energy that it holds, even if it's
// bent at the time, so a stiffer card can't push back harder than it was pushed.
pub fn Card.adjust(edit self, depth: Depth, folds: Folds) {
  claim @depth == depth and @folds == folds and @peg == old @peg and @stored <= old @stored
  claim @face == old @face

  // The tip stays where it is, unless the card no longer reaches that far.
  claim @bend == (old @bend).clamp(-slip_bend(depth), slip_bend(depth))

  while @bend.abs() > slip_bend(depth) { @straighten() }
  @depth = depth
  @folds = folds
}

// The share of what's stored that went into the last notch of the bend. The notches of a spring
// cost 1, 2, 3 and so on, so the last of n is 2 / (n + 1) of them all.
fn Card.last_notch_energy(self) -> Int {
  require @bend != 0
  claim 0 <= result <= @stored

  2 * @stored / (@bend.abs() + 1)
}

fn Card.straighten(edit self) {
  require @bend != 0

  @stored -= @last_notch_energy()
  @bend -= @bend.sign()
}
