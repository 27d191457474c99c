// The changes of spokes that Undo can still take back, on either wheel.
import ./rider { PaceStep }
import ./sides { Both, Side }
import ./wheel { Lacing }

const most_changes = 100

// What a pattern did to the steady pace.
pub data PaceChange { before: PaceStep, after: PaceStep }

pub data Change { side: Side, before: Lacing, pace_change: PaceChange? }

// The latest is last.
pub type Changes { pub readonly list: List<Change> = [] }
  claim @list.size <= 100

pub fn Changes.new() -> Changes { Changes {} }

// The spokes that taking back every change would give a wheel, if they're `now` at present.
pub spec fn Changes.beginning(self, side: Side, now: Both<Lacing>) -> Lacing {
  @list.first_where(change => change.side == side)?.before else now.on(side)
}

// `change` is what has just left its wheel's spokes as `now`. It doesn't count if they were so
// already.
pub fn Changes.record(edit self, change: Change, now: Lacing) {
  spec kept = if old @list.size == 100 { (old @list)[1..] } else { old @list }
  claim @list == if change.before == now { old @list } else { kept + [change] }

  if change.before == now { return }
  if @list.size == most_changes { @list.remove(0) }
  @list.push(change)
}

pub fn Changes.take_latest(edit self) -> Change? { @list.pop() }

// The pace to go back to as this is taken back, or none to leave it at `now`.
pub fn Change.pace_to_restore(self, now: PaceStep) -> PaceStep? {
  change = try @pace_change
  if change.after == now { change.before } else { none }
}
