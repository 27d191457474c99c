// Changing the spokes of the wheel that the board shows, and taking those changes back.
part of garage

pub fn turn_board(side: Side) { @board_side = side }

pub fn toggle_spoke(spoke: Spoke) {
  var lacing = copy @bike.wheel(@board_side).lacing
  lacing[spoke] = not lacing[spoke]
  lace(lacing)
}

pub fn lace_at_random() {
  var lacing = full_lacing
  for edit is_in in lacing { is_in = Random.below(5) < 3 }
  lace(lacing)
}

pub fn play_pattern(pattern: Pattern) {
  // The pace is the back wheel's, so a pattern on the front leaves it alone.
  claim if old @board_side == :front { identical(@rider, old @rider) }

  if @board_side == :front { return lace(pattern.lacing()) }
  step = paces.find(pattern.pace) else panic("each pattern's pace is on the slider")
  lace(pattern.lacing(), pace_change: PaceChange { before: @rider.pace_step, after: step })
  set_pace(step)
}

// Every change of spokes but Undo comes through here.
pub fn lace(lacing: Lacing, pace_change: PaceChange? = none) {
  // Only the wheel on the board changes.
  spec side = old @board_side
  spec was = old @bike.lacings()
  claim @bike.lacings() == was.replacing(side, lacing) and @bike.cards == old @bike.cards

  // The next Undo brings back the spokes that this replaces, and 99 more can follow it.
  spec list = old @changes.list
  spec change = Change { side, before: was.on(side), pace_change }
  claim @changes.list
    == if lacing == change.before { list } else { list[max(list.size - 99, 0)..] + [change] }

  // The way back to the beginning is kept for 100 changes.
  claim every either: Side {
    if list.size < 100 {
      @changes.beginning(either, @bike.lacings()) == (old @changes).beginning(either, was)
    }
  }

  @changes.record(
    Change { side: @board_side, before: @bike.wheel(@board_side).lacing, pace_change },
    lacing,
  )
  fit_spokes(lacing)
}

pub fn undo() {
  claim @bike.cards == old @bike.cards and @bike.wheels.belt == old @bike.wheels.belt

  // It takes back the latest change and no other, so enough presses end at the beginning.
  spec was = old @bike.lacings()
  spec list = old @changes.list
  claim if list.last() is some(latest) {
    @bike.lacings() == was.replacing(latest.side, latest.before) and @board_side == latest.side
  } else {
    @bike.lacings() == was and @board_side == old @board_side
  }

  claim @changes.list == list[..max(list.size - 1, 0)]
  claim every side: Side {
    @changes.beginning(side, @bike.lacings()) == (old @changes).beginning(side, was)
  }

  // A pace that the person has chosen or turned off since a pattern is left alone.
  claim if list.last()?.pace_change is some(paced) and paced.after == old @rider.pace_step {
    @rider.pace_step == paced.before
  } else {
    identical(@rider, old @rider)
  }

  change = @changes.take_latest() else return
  @board_side = change.side
  fit_spokes(change.before)
  if change.pace_to_restore(@rider.pace_step) is some(step) { @rider.set_pace(step) }
}

fn fit_spokes(lacing: Lacing) {
  @bike.lace(@board_side, lacing)
  @tally.forget_missing(@board_side, lacing)
}
