// The autumn's harvest, palm by palm.
import ../rules/harvest { basket_price }
import ../session
import ../traits { Emblem }

pub view HarvestTotal() {
  live pickings = session.game.pickings

  <p id="harvest" role="status">
    if @pickings.is_empty() {
      "No pollen was carried, so no fruit set."
    } else {
      "{@pickings.sum(it => it.baskets).with_noun("basket", "baskets")} sold for "
      <b>"{@pickings.sum(it => it.silver())} silver"</b>
      "."
    }
  </p>
}

pub view Pickings() {
  live book = session.game.book

  if session.game.pickings.is_empty() { return }
  <section class="leaf" aria-label="Harvest">
    <ul class="choices pickings">
      for picking in session.game.pickings key picking.plot {
        mother = picking.cross.mother
        <li class="choice">
          <Emblem nature={mother.nature}/>
          <span>
            <b>{@book.title(mother.number)}</b>
            <small>"by {@book.title(picking.cross.father.number)}"</small>
          </span>
          <small class="aside">
            "{picking.baskets} × {basket_price(mother.nature.sweetness)} = {picking.silver()} silver"
          </small>
        </li>
      }
    </ul>
    <p class="hint">"Their stones are kept for seven winters, ready to sow."</p>
  </section>
}
