// A wheel's spokes as text, with an x for each spoke and a dot for each gap.
import ./wheel { Lacing, spoke_count }

pub fn write_lacing(lacing: Lacing) -> Text {
  lacing.map(is_in => if is_in { "x" } else { "." }).join("")
}

pub fn parse_lacing(marks: Str) -> Lacing? {
  if marks.size != spoke_count { return none }
  var lacing = [false; spoke_count]
  for spoke, mark in marks.bytes {
    if mark != 'x' and mark != '.' { return none }
    lacing[spoke] = mark == 'x'
  }

  lacing
}
