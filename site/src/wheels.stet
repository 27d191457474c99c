// The two wheels, which turn each by itself unless the belt is on.
import ./belt { Belt, Ratio }
import ./card { Card }
import ./line_up { LineUp, are_straight_in_front, gripped_within, miss, plan_line_up }
import ./sides { Both, Side, both, for_both }
import ./wheel { Drive, Lacing, Notch, Wheel, notches_per_gap }

// The belt lets go only for as long as the wheels are being lined up.
pub type BeltState = off | gripping(Belt) | let_go(LineUp)

pub type Wheels { pair: Both<Wheel>, pub readonly belt: BeltState = :off }
  // The belt never slips by more than a twentieth of the gap between spokes, which is 6.4 notches.
  // In fact its stretch lets it give by only five, and that leaves one for Line up to miss by.
  claim if @belt is :gripping(belt) {
    20 * slip(belt, @pair) <= notches_per_gap * belt.ratio.back_turns
      and slip(belt, @pair) <= 5 * belt.ratio.back_turns
  }
  // So wheels that have been lined up stay in step, to within a twentieth of a gap.
  claim if @belt is :gripping(belt) and gripped_within(belt, 1) {
    20 * miss(belt.ratio, @pair.back.travel, @pair.front.travel)
      <= notches_per_gap * belt.ratio.back_turns
  }
  claim if @belt is :gripping(_) { @pair.back.way == @pair.front.way }
  // It never lets go or takes a new grip by itself.
  claim every pub method except [set_belt, line_up] {
    if old @is_gripping() { @belt == old @belt }
  }
  claim every pub method except [set_belt] { @ratio() == old @ratio() }

// Since the belt gripped, the front wheel should have turned its ratio times as far as the back.
// This is how far out it is, in its notches times the back wheel's turns.
spec fn slip(belt: Belt, pair: Both<Wheel>) -> Int {
  front = (pair.front.travel - belt.gripped_at.front) * belt.ratio.back_turns
  back = (pair.back.travel - belt.gripped_at.back) * belt.ratio.front_turns
  (front - back).abs()
}

pub fn Wheels.new(lacings: Both<Lacing>, front_at: Notch) -> Wheels {
  Wheels { pair: Both { back: Wheel(lacings.back), front: Wheel(lacings.front, travel: front_at) } }
}

pub fn Wheels.on(self, side: Side) -> read Wheel { @pair.on(side) }

// The belt that has been chosen, whether or not it's gripping.
pub fn Wheels.ratio(self) -> Ratio? {
  match @belt {
    :off => none
    :gripping(belt) => belt.ratio
    :let_go(lining) => lining.ratio
  }
}

pub fn Wheels.is_gripping(self) -> Bool { @belt is :gripping(_) }

pub fn Wheels.is_lining_up(self) -> Bool { @belt is :let_go(_) }

pub spec fn Wheels.is_lining_up_at_rest(self) -> Bool {
  @belt is :let_go(lining) and lining.is_at_rest
}

// The offset that the belt keeps them at, or will once they're lined up.
pub fn Wheels.offset(self) -> Int? {
  match @belt {
    :off => none
    :gripping(belt) => belt.ratio.offset(belt.gripped_at)
    :let_go(lining) => lining.goal
  }
}

pub fn Wheels.speeds(self) -> Both<Int> { for_both(side => @on(side).speed()) }

// Which wheels nobody is acting on, even through the belt.
pub fn Wheels.coasting(self, drives: Both<Drive>) -> Both<Bool> {
  felt = @felt(drives)
  for_both(
    side => felt.on(side) == :coast and (not @is_gripping() or felt.on(side.other()) == :coast)
  )
}

pub fn Wheels.lace(edit self, side: Side, lacing: Lacing) { @pair.on(side).lacing = lacing }

// None takes the belt off.
pub fn Wheels.set_belt(edit self, ratio: Ratio?) {
  claim @on(:back).energy + @on(:front).energy <= old @on(:back).energy + old @on(:front).energy

  if ratio == @ratio() { return }
  @belt = if ratio is some(chosen) { :gripping(chosen.grip(edit @pair)) } else { :off }
}

// The belt lets go, unless it has the wheels in step already.
pub fn Wheels.line_up(edit self, cards: [Card]) {
  :gripping(belt) = @belt else return
  if plan_line_up(belt, @pair, cards) is some(lining) { @belt = :let_go(lining) }
}

// The belt grips again, wherever the front wheel has got to.
pub fn Wheels.stop_lining_up(edit self) {
  if @belt is :let_go(lining) { @belt = :gripping(lining.ratio.grip(edit @pair)) }
}

// The belt grips again, if the front wheel has come into step.
pub fn Wheels.grip_if_lined_up(edit self, cards: [Card]) {
  claim if old @is_lining_up() {
    if @belt is :gripping(belt) { gripped_within(belt, 1) }
  } else {
    self == old self
  }

  // The back wheel doesn't feel it, and the front one is left no faster than the belt's ratio.
  claim @on(:back) == old @on(:back)
  claim @on(:front).travel == old @on(:front).travel
    and @on(:front).lacing == old @on(:front).lacing
  claim if old @is_lining_up() and @ratio() is some(ratio) and not @is_lining_up() {
    @on(:front).energy * ratio.back_turns * ratio.back_turns
      <= @on(:back).energy * ratio.front_turns * ratio.front_turns
  } else {
    @on(:front) == old @on(:front)
  }

  // From rest, it grips only when the front wheel has nothing to pass on.
  claim if old @is_lining_up_at_rest() and @on(:back).energy == 0 {
    @is_lining_up_at_rest()
      or (not @is_lining_up() and @on(:front).energy == 0 and are_straight_in_front(cards))
  }

  if edit @belt is :let_go(lining) and lining.follow(@pair, cards) {
    @belt = :gripping(lining.ratio.grip_at_back_speed(edit @pair))
  }
}

// What each wheel feels, if that's what the rider is doing to it.
pub fn Wheels.felt(self, drives: Both<Drive>) -> Both<Drive> {
  if @belt is :let_go(lining) { lining.drives(@pair, drives.back) } else { drives }
}

// Lets a tick pass, and returns which wheels are now due to `roll`. Belted ones are due together.
pub fn Wheels.tick(edit self) -> Both<Bool> {
  claim if @is_gripping() { result.back == result.front }

  if @belt is :gripping(belt) { return both(@pair.on(belt.ratio.leader()).tick()) }
  Both { back: @pair.back.tick(), front: @pair.front.tick() }
}

// Which wheels `roll` would turn. Each load is what the cards ask for that wheel's next notch.
pub fn Wheels.rolling(self, due: Both<Bool>, loads: Both<Int>, drives: Both<Drive>) -> Both<Bool> {
  if @belt is :gripping(belt) { return belt.rolling(@pair, loads, drives) }
  for_both(side => due.on(side) and @on(side).can_roll(loads.on(side), drives.on(side)))
}

pub fn Wheels.roll(edit self, due: Both<Bool>, loads: Both<Int>, drives: Both<Drive>) {
  spec was = old self
  spec rolled = was.rolling(due, loads, drives)
  claim every side: Side {
    @on(side).lacing == was.on(side).lacing
      and @on(side).travel
        == was.on(side).travel + if rolled.on(side) { was.on(side).way.sign } else { 0 }
  }

  // What's turned is paid for, and only a person adds to what's left.
  spec back_left = was.on(:back).energy - if rolled.back { loads.back } else { 0 }
  spec front_left = was.on(:front).energy - if rolled.front { loads.front } else { 0 }
  claim if not @is_gripping() {
    (@on(:back).energy <= back_left or drives.back.accounts_for(@on(:back)))
      and (@on(:front).energy <= front_left or drives.front.accounts_for(@on(:front)))
  } else {
    @on(:back).energy + @on(:front).energy <= back_left + front_left
      or drives.back.accounts_for(@on(:back))
      or drives.front.accounts_for(@on(:front))
  }

  if @belt is :gripping(belt) { return belt.roll(edit @pair, loads, drives) }
  if due.back { @pair.back.roll(loads.back, drives.back) }
  if due.front { @pair.front.roll(loads.front, drives.front) }
}
