import ./deck { ace_of_spades }
import ./wheel { Drive }

pub fn worn_card(wear: Wear) -> Card { Card { ..Card(:seat_stay, ace_of_spades, 6, 0), wear } }

// A card on a wheel that's turned one notch at a time, with no time passing unless a test says so.
data Bench { card: Card, wheel: Wheel }

// Only the first spoke is in, and it starts right behind the card's tip.
fn Bench.new(depth: Depth) -> Bench {
  var wheel = Wheel([false; 32])
  wheel.lacing[0] = true
  var bench = Bench { card: Card(:rack_back, ace_of_spades, depth, 0), wheel }
  _ = bench.turn(512)
  bench
}

// Returns the snaps and the skips.
fn Bench.turn(edit self, notches: Int) -> List<Contact> {
  drive = Drive.hand(100 * notches.sign())
  while @wheel.way.sign != notches.sign() { @wheel.roll(0, drive) }
  var contacts = List<Contact>()
  for _ in 0..notches.abs() {
    contacts.push(@card.meet(@wheel))
    @wheel.roll(0, drive)
  }

  contacts.filter(contact => contact is :snapped(_) | :skipped(_))
}

// Returns the number of slaps.
fn Bench.wait(edit self, ticks: Int) -> Int {
  var slaps = 0
  for _ in 0..ticks {
    if @card.spring(@wheel) { slaps += 1 }
  }

  slaps
}

test "a spoke bends a card 56 notches at 1 mm, and lets go at the next" {
  var bench = Bench(1)
  expect bench.turn(56).is_empty() and bench.card.bend == 56
  expect bench.card.taken == 1500 * (56 * 57 / 2)
  expect bench.turn(1) == [:snapped(0)]
  expect bench.wait(1000) == 0
  expect bench.card.bend == 0 and bench.card.stored == 0 and bench.card.returned == 0
}

test "a card snaps on a spoke that's going backward too" {
  var bench = Bench(1)
  _ = bench.turn(57)
  _ = bench.wait(1000)
  expect bench.turn(-112).is_empty() and bench.card.bend == -56
  expect bench.turn(-1) == [:snapped(0)]
}

test "a deep card slaps the next spoke, and stays bent against it" {
  var bench = Bench(10)
  bench.wheel.lacing[1] = true
  expect bench.turn(201) == [:snapped(0)]
  expect bench.wait(1000) == 1
  expect bench.card.bend == 201 - 128
}

test "the next spoke is skipped if it's one tick too soon" {
  (ticks, second) = each((89, Contact.skipped(1)), (90, Contact.snapped(1)))
  var bench = Bench(1)
  bench.wheel.lacing[1] = true
  expect bench.turn(57) == [:snapped(0)]
  _ = bench.wait(ticks)
  expect bench.turn(128) == [second]
}

test "sliding or folding a flung card doesn't change when it's back" {
  (ticks, second) = each((89, Contact.skipped(1)), (90, Contact.snapped(1)))
  var bench = Bench(1)
  bench.wheel.lacing[1] = true
  expect bench.turn(57) == [:snapped(0)]
  bench.card.adjust(5, 0)
  bench.card.adjust(1, each(0, 3))
  _ = bench.wait(ticks)
  expect bench.turn(128) == [second]
}

test "a card that's let back gives seven tenths of what it took, even if it's folded meanwhile" {
  var bench = Bench(5)
  _ = bench.turn(100)
  bench.card.adjust(5, each(0, 3))
  _ = bench.turn(-100)
  expect bench.card.bend == 0 and bench.card.stored == 0
  expect bench.card.taken == 7_575_000 and bench.card.returned == 5_302_500
}

test "a card that's drawn out from behind its spoke springs back without a snap" {
  var bench = Bench(10)
  _ = bench.turn(150)
  bench.card.adjust(1, 0)
  expect bench.wait(1000) == 0 and bench.card.bend == 0
  expect bench.turn(200).is_empty()
}

test "folds stiffen a card and wear softens it" {
  fresh = Card(:chain_stay, ace_of_spades, 6, 0)
  folded = Card { ..fresh, folds: 2 }
  worn = Card { ..fresh, wear: worn_out }
  expect [worn.stiffness(), fresh.stiffness(), folded.stiffness()] == [450, 1500, 3900]
  expect [worn.recovery(), fresh.recovery(), folded.recovery()] == [250, 137, 85]
}
