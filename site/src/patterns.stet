// Ready-made ways to pull spokes out.
import ./wheel { Lacing, spoke_count }

// An x is a spoke and a dot is a gap. The pace, in spokes a second, is one that suits the rhythm.
pub table Pattern | label: Str  | spokes: Str                        | pace: Int {
  gallop          | "Gallop"    | "xxx.....xxx.....xxx.....xxx....." | 16
  heartbeat       | "Heartbeat" | "x.x.....x.x.....x.x.....x.x....." | 10
  clave           | "Clave"     | "x..x..x...x.x...x..x..x...x.x..." | 8
  stutter         | "Stutter"   | "xxxxxxx..xxxx..xxx..xx..x..x...." | 40
  v_twin          | "V-twin"    | "xxxxx.........xxxxx............." | 200
}

pub fn Pattern.lacing(self) -> Lacing {
  parse_lacing(@spokes) else panic("each pattern has a mark for each spoke")
}

pub fn parse_lacing(marks: Str) -> Lacing? {
  if marks.size != spoke_count { return none }
  var lacing = [false; spoke_count]
  for spoke, mark in marks.bytes {
    if mark != 'x' and mark != '.' { return none }
    lacing[spoke] = mark == 'x'
  }

  lacing
}
