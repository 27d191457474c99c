// Ready-made ways to pull spokes out.
import ./lacing_text { parse_lacing }
import ./wheel { Lacing }

// The pace, in spokes a second, is one that suits the rhythm.
pub table Pattern | label: Str  | spokes: Str                        | pace: Int {
  gallop          | "Gallop"    | "xxx.....xxx.....xxx.....xxx....." | 16
  heartbeat       | "Heartbeat" | "x.x.....x.x.....x.x.....x.x....." | 10
  clave           | "Clave"     | "x..x..x...x.x...x..x..x...x.x..." | 8
  stutter         | "Stutter"   | "xxxxxxx..xxxx..xxx..xx..x..x...." | 40
  v_twin          | "V-twin"    | "xxxxx.........xxxxx............." | 200
}

pub fn Pattern.lacing(self) -> Lacing {
  parse_lacing(@spokes) else panic("each pattern has a mark for each spoke")
}
