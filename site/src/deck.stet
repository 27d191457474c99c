// A deck of playing cards.
import random

pub table Suit | symbol: Str | is_red: Bool {
  spades       | "♠"         | false
  hearts       | "♥"         | true
  diamonds     | "♦"         | true
  clubs        | "♣"         | false
}

pub table Rank | symbol: Str {
  ace          | "A"
  two          | "2"
  three        | "3"
  four         | "4"
  five         | "5"
  six          | "6"
  seven        | "7"
  eight        | "8"
  nine         | "9"
  ten          | "10"
  jack         | "J"
  queen        | "Q"
  king         | "K"
}

pub data Face { rank: Rank, suit: Suit }

pub const ace_of_spades = Face { rank: :ace, suit: :spades }

pub fn Face.name(self) -> Text { "{@rank.name} of {@suit.name}" }

pub fn Face.index(self) -> Text { "{@rank.symbol}{@suit.symbol}" }

pub type Deck { faces: List<Face>, shuffler: random.Rng }

// The ace of spades is on top, since that's the card that everyone wanted in their spokes.
pub fn Deck.new(seed: Int) -> Deck {
  var deck = Deck { faces: [], shuffler: random.new(seed) }
  deck.refill()
  deck.faces.retain(face => face != ace_of_spades)
  deck.faces.push(ace_of_spades)
  deck
}

pub fn Deck.size(self) -> Size { @faces.size }

// Once the last card has been drawn, a new deck is opened.
pub fn Deck.draw(edit self) -> Face {
  if @faces.is_empty() { @refill() }
  @faces.pop() else panic("a deck that has just been opened has cards")
}

fn Deck.refill(edit self) {
  @faces = Suit.all.flat_map(suit => Rank.all.map(rank => Face { rank, suit }))
  @shuffler.shuffle(edit @faces)
}

test "a deck deals each card once, from the ace of spades, and then starts again" (seed: Int) {
  var deck = Deck(seed)
  names = List.filled_by(52, _ => deck.draw().name())
  expect names[0] == "ace of spades" and Set.of(names).size == 52 and deck.size() == 0
  _ = deck.draw()
  expect deck.size() == 51
}
