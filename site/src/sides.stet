// The two ends of the bike.

pub table Side | label: Str {
  back         | "Back"
  front        | "Front"
}

pub fn Side.other(self) -> Side {
  if self == :back { :front } else { :back }
}

// A value for each wheel.
pub data Both<T> { back: T, front: T }

pub fn both<T: Copy>(value: T) -> Both<T> { Both { back: value, front: value } }

pub fn for_both<T>(value_for: fn(Side) -> T) -> Both<T> {
  Both { back: value_for(:back), front: value_for(:front) }
}

pub fn Both.on(self, side: Side) -> edit T {
  if side == :back { @back } else { @front }
}

pub spec fn Both.replacing(self, side: Side, value: T) -> Both<T> {
  if side == :back {
    Both { back: value, front: @front }
  } else {
    Both { back: @back, front: value }
  }
}
