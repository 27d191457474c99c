import ./deck { ace_of_spades }
import ./wheel { full_lacing }

fn tip_of(card: Card) -> Point { outline(card).last() else panic("an outline has points") }

test "the drawn tip is past the spokes at rest, on them at the slip, and clear when it's flung" {
  var card = Card(:rack_back, ace_of_spades, each(1, 6, 10), 0), wheel = Wheel(full_lacing)
  expect tip_of(card).x == 0.0 and tip_of(card).y > spoke_line + 5.0

  while card.meet(wheel) is not :snapped(_) { wheel.roll(0, :pedal(1000)) }
  expect tip_of(card).y.is_near(spoke_line, 1.0)
  expect tip_of(card).x.is_near(F64(40 + 16 * card.depth) * 0.6 + 8.0, 1.0)

  for _ in 0..card.recovery() / 2 { _ = card.spring(wheel) }
  expect tip_of(card).y < spoke_line - 10.0
}
