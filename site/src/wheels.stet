// The two wheels, which turn each by itself unless the belt is on.
import ./belt { Belt, Ratio }
import ./card { Card }
import ./line_up { LineUp, are_straight_in_front, gripped_within, miss, plan_line_up }
import ./sides { Both, Side, both, for_both }
import ./wheel { Drive, Lacing, Notch, Wheel, notches_per_gap }

// While they're being lined up, the belt has let go, and so `belt` is none.
pub type Wheels { pair: Both<Wheel>, pub readonly belt: Belt? = none, lining: LineUp? = none }
  claim @belt is none or @lining is none
  // The belt never slips. Since it gripped, the front wheel has turned its ratio times as far as
  // the back, to within a twentieth of the gap between spokes.
  claim if @belt is some(belt) {
    front = (@pair.front.travel - belt.gripped_at.front) * belt.ratio.back_turns
    back = (@pair.back.travel - belt.gripped_at.back) * belt.ratio.front_turns
    20 * (front - back).abs() <= notches_per_gap * belt.ratio.back_turns
  }
  // In fact it gives by no more than five notches, which leaves one for lining up.
  claim if @belt is some(belt) {
    front = (@pair.front.travel - belt.gripped_at.front) * belt.ratio.back_turns
    back = (@pair.back.travel - belt.gripped_at.back) * belt.ratio.front_turns
    (front - back).abs() <= 5 * belt.ratio.back_turns
  }
  // So wheels that have been lined up stay in step, to within a twentieth of a gap.
  claim if @belt is some(belt) and gripped_within(belt, 1) {
    20 * miss(belt.ratio, @pair.back.travel, @pair.front.travel)
      <= notches_per_gap * belt.ratio.back_turns
  }
  claim @belt is none or @pair.back.way == @pair.front.way
  // It never lets go or takes a new grip by itself.
  claim every pub method except [set_belt, line_up] { old @belt is none or @belt == old @belt }
  claim every pub method except [set_belt] { @ratio() == old @ratio() }

pub fn Wheels.new(lacings: Both<Lacing>, front_at: Notch) -> Wheels {
  Wheels { pair: Both { back: Wheel(lacings.back), front: Wheel(lacings.front, travel: front_at) } }
}

pub fn Wheels.on(self, side: Side) -> read Wheel { @pair.on(side) }

pub fn Wheels.ratio(self) -> Ratio? {
  if @lining is some(lining) { lining.ratio } else { @belt?.ratio }
}

pub fn Wheels.is_lining_up(self) -> Bool { @lining is not none }

pub spec fn Wheels.is_lining_up_at_rest(self) -> Bool { @lining?.is_at_rest == true }

// The offset that the belt keeps them at, or will once they're lined up.
pub fn Wheels.offset(self) -> Int? {
  if @lining is some(lining) { return lining.goal }
  @belt.map(belt => belt.ratio.offset(belt.gripped_at))
}

pub fn Wheels.speeds(self) -> Both<Int> { for_both(side => @on(side).speed()) }

// Which wheels nobody is acting on, even through the belt.
pub fn Wheels.coasting(self, drives: Both<Drive>) -> Both<Bool> {
  felt = @felt(drives)
  for_both(side => felt.on(side) == :coast and (@belt is none or felt.on(side.other()) == :coast))
}

pub fn Wheels.lace(edit self, side: Side, lacing: Lacing) { @pair.on(side).lacing = lacing }

// None takes the belt off.
pub fn Wheels.set_belt(edit self, ratio: Ratio?) {
  claim @on(:back).energy + @on(:front).energy <= old @on(:back).energy + old @on(:front).energy

  if ratio == @ratio() { return }
  @lining = none
  @belt = if ratio is some(chosen) { chosen.grip(edit @pair) } else { none }
}

// The belt lets go, unless it has the wheels in step already.
pub fn Wheels.line_up(edit self, cards: [Card]) {
  belt = @belt else return
  @lining = plan_line_up(belt, @pair, cards)
  if @lining is not none { @belt = none }
}

// The belt grips again, wherever the front wheel has got to.
pub fn Wheels.stop_lining_up(edit self) {
  lining = @lining.take() else return
  @belt = lining.ratio.grip(edit @pair)
}

// The belt grips again, if the front wheel has come into step.
pub fn Wheels.grip_if_lined_up(edit self, cards: [Card]) {
  claim if old @is_lining_up() {
    if @belt is some(belt) { gripped_within(belt, 1) }
  } else {
    self == old self
  }

  // The back wheel doesn't feel it, and the front one is left no faster than the belt's ratio.
  claim @on(:back) == old @on(:back)
  claim @on(:front).travel == old @on(:front).travel
    and @on(:front).lacing == old @on(:front).lacing
  claim if old @is_lining_up() and @ratio() is some(ratio) and not @is_lining_up() {
    @on(:front).energy * ratio.back_turns * ratio.back_turns
      <= @on(:back).energy * ratio.front_turns * ratio.front_turns
  } else {
    @on(:front) == old @on(:front)
  }

  // From rest, it grips only when the front wheel has nothing to pass on.
  claim if old @is_lining_up_at_rest() and @on(:back).energy == 0 {
    @is_lining_up_at_rest()
      or (not @is_lining_up() and @on(:front).energy == 0 and are_straight_in_front(cards))
  }

  edit lining = @lining else return
  if not lining.follow(@pair, cards) { return }
  @belt = lining.ratio.grip_at_back_speed(edit @pair)
  @lining = none
}

// What each wheel feels, if that's what the rider is doing to it.
pub fn Wheels.felt(self, drives: Both<Drive>) -> Both<Drive> {
  if @lining is some(lining) { lining.drives(@pair, drives.back) } else { drives }
}

// Lets a tick pass, and returns which wheels are now due to `roll`. Belted ones are due together.
pub fn Wheels.tick(edit self) -> Both<Bool> {
  claim @belt is none or result.back == result.front

  if @belt is some(belt) { return both(@pair.on(belt.ratio.leader()).tick()) }
  Both { back: @pair.back.tick(), front: @pair.front.tick() }
}

// Which wheels `roll` would turn. Each load is what the cards ask for that wheel's next notch.
pub fn Wheels.rolling(self, due: Both<Bool>, loads: Both<Int>, drives: Both<Drive>) -> Both<Bool> {
  if @belt is some(belt) { return belt.rolling(@pair, loads, drives) }
  for_both(side => due.on(side) and @on(side).can_roll(loads.on(side), drives.on(side)))
}

pub fn Wheels.roll(edit self, due: Both<Bool>, loads: Both<Int>, drives: Both<Drive>) {
  spec was = old self
  spec rolled = was.rolling(due, loads, drives)
  claim every side: Side {
    @on(side).lacing == was.on(side).lacing
      and @on(side).travel
        == was.on(side).travel + if rolled.on(side) { was.on(side).way.sign } else { 0 }
  }

  // What's turned is paid for, and only a person adds to what's left.
  spec back_left = was.on(:back).energy - if rolled.back { loads.back } else { 0 }
  spec front_left = was.on(:front).energy - if rolled.front { loads.front } else { 0 }
  claim if @belt is none {
    (@on(:back).energy <= back_left or drives.back.accounts_for(@on(:back)))
      and (@on(:front).energy <= front_left or drives.front.accounts_for(@on(:front)))
  } else {
    @on(:back).energy + @on(:front).energy <= back_left + front_left
      or drives.back.accounts_for(@on(:back))
      or drives.front.accounts_for(@on(:front))
  }

  if @belt is some(belt) { return belt.roll(edit @pair, loads, drives) }
  if due.back { @pair.back.roll(loads.back, drives.back) }
  if due.front { @pair.front.roll(loads.front, drives.front) }
}
