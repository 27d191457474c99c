// The six pegs, and the card on the chosen one.
import icons { Icon }
import widgets/tabs
import ./card { Card, Peg, max_depth_mm, max_folds, worn_out }
import ./close_up { CloseUp }
import ./garage
import ./slider { Slider }
import ./wheel { ticks_per_second }

pub view CardPanel() {
  <section class="panel cards" aria-labelledby="cards-title">
    <header>
      <h2 id="cards-title">"Cards"</h2>
      <span class="muted deck-size">"{garage.deck.size()} left in the deck"</span>
    </header>
    <tabs.Tabs
      id="pegs"
      class="pegs"
      aria-label="Pegs"
      items={Peg.all}
      selected={garage.chosen_peg}
      on.select={garage.choose_peg(value)}
    >
      view label(peg) { <PegLabel peg={peg}/> }
    </tabs.Tabs>
    <tabs.Panel id="pegs" class="chosen">
      <CloseUp peg={garage.chosen_peg}/>
      <SlowMotion/>
      if garage.bike.card_at(garage.chosen_peg) is some(card) {
        <Settings card={card}/>
        <Condition card={card}/>
      } else {
        <div class="bare">
          <p>"Nothing is pegged here."</p>
          <p class="muted">
            "A second card meets each spoke at another moment, and doubles the beat."
          </p>
        </div>
      }
      <Dealing has_card={garage.bike.card_at(garage.chosen_peg) is not none}/>
    </tabs.Panel>
  </section>
}

view PegLabel(peg: Peg) {
  live face = garage.bike.card_at(peg)?.face

  if @face is some(face) {
    <span class="mini" class.red={face.suit.is_red} role="img" aria-label={face.name()}>
      <span>{face.rank.symbol}</span><span>{face.suit.symbol}</span>
    </span>
  } else {
    <span class="mini vacant" role="img" aria-label="empty"><Icon name={icons.plus}/></span>
  }
  <span class="peg-name">{peg.label}</span>
}

view SlowMotion() {
  <div class="under-picture">
    <small class="muted">"Drag the spokes past it."</small>
    <label>
      <input
        type="checkbox"
        role="switch"
        checked={garage.is_slow_motion}
        on.change={garage.set_slow_motion(checked)}
      />
      "Slow motion"
    </label>
  </div>
}

view Settings(card: Card) {
  <label class="slider">
    <span>"Slide it deeper" <b class="depth">"{card.depth} mm"</b></span>
    <Slider
      aria-label="Slide it deeper"
      aria-valuetext="{card.depth} millimeters"
      min="1"
      max={max_depth_mm}
      setting={card.depth}
      on.slide={garage.slide_card(value)}
    />
  </label>
  <label class="slider">
    <span>
      "Fold it stiffer"
      <b class="folds">
        if card.folds == 0 { "flat" } else { {card.folds.with_noun("fold")} }
      </b>
    </span>
    <Slider
      aria-label="Fold it stiffer"
      min="0"
      max={max_folds}
      setting={card.folds}
      on.slide={garage.fold_card(value)}
    />
  </label>
}

view Condition(card: Card) {
  live percent_worn = 100 * card.wear / worn_out

  <dl>
    <div>
      <dt>"Worn"</dt>
      <dd class="wear">
        <span class="gauge"><span style.width="{@percent_worn}%"></span></span>"{@percent_worn}%"
      </dd>
    </div>
    <div>
      <dt>"Skips above"</dt>
      <dd class="limit">"{ticks_per_second / card.recovery()} spokes a second"</dd>
    </div>
    <div><dt>"Taken from the wheel"</dt><dd class="taken">{joules(card.taken)}</dd></div>
    <div><dt>"Given back"</dt><dd class="returned">{joules(card.returned)}</dd></div>
  </dl>
}

// The first button stays in place as the peg fills and empties, so it keeps the focus.
view Dealing(has_card: Bool) {
  <div class="dealing">
    <button id="deal" on.click={garage.deal_card()}>
      <Icon name={icons.spade}/>
      if has_card { "Fresh card" } else { "Peg a card here" }
    </button>
    if has_card {
      <button
        class="ghost"
        on.click={
          garage.remove_card()
          Window.focus("deal")
        }
      >
        "Take it off"
      </button>
    }
  </div>
}

fn joules(nanojoules: Int) -> Text {
  amount = F64(nanojoules) / 1e9
  if amount < 1.0 { "{(amount * 1000.0).to_fixed(1)} mJ" } else { "{amount.to_fixed(2)} J" }
}

test joules {
  0              => "0.0 mJ"
  13_974_000     => "14.0 mJ"
  12_345_000_000 => "12.35 J"
}
