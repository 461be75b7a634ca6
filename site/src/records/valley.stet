// The seven villages: what each hopes for, and the orchards that it has.
import icons { Icon }
import ../rules/valley { Orchard, Village, orchards_a_village }
import ../session
import ../traits { Emblem }
import ../words

pub view Valley() {
  <p class="hint">
    "Each village pays for one offshoot of a named variety, and then has room for two more orchards. Every seven years an orchard gains a palm, and has an offshoot to spare for an empty plot."
  </p>
  <ul class="choices villages">
    for village in Village.all { <VillageCard village={village}/> }
  </ul>
}

view VillageCard(village: Village) {
  live orchards = session.game.orchards_in(village)

  <li class="choice" class.later={session.game.year < village.asks_from}>
    <b>{village.title}</b>
    for i, orchard in @orchards key i { <OrchardRow orchard={orchard}/> }
    if @orchards.is_empty() {
      <Wish village={village}/>
    } else if @orchards.size < orchards_a_village {
      <Room village={village} left={orchards_a_village - @orchards.size}/>
    }
  </li>
}

view OrchardRow(orchard: Orchard) {
  live game = session.game
  live palms = orchard.palms_in(@game.year).with_noun("palm", "palms")
  live began = if orchard.is_gift { "given" } else { "founded" }
  live has_spare = orchard.spare(@game.year, @game.season == :winter) is :until(_)

  <div class="line orchard">
    <Emblem nature={orchard.variety.nature}/>
    <span>
      <small>
        "Has {@palms} of {@game.book.title(orchard.variety.number)}, {@began} in year {orchard.year}"
      </small>
      <small class.spare={@has_spare}>
        {words.spare_outlook(orchard, @game.year, @game.season)}
      </small>
    </span>
  </div>
}

view Wish(village: Village) {
  live game = session.game
  live donor = @game.best_donor(village)

  <div class="line">
    <i><Icon name={icons.house}/></i>
    <span>
      <small>
        if @game.year < village.asks_from {
          "From year {village.asks_from}, hopes"
        } else {
          "Hopes"
        }
        " for {village.wish}, and offers {village.reward} silver"
      </small>
    </span>
  </div>
  if @game.season == :winter and @donor is some(plot) and @game.plots[plot] is some(palm) {
    <div class="row">
      <button
        class="small"
        aria-label="Give {@game.book.title(palm.number)} to {village.title}"
        on.click={session.play(:give(plot, village))}
      >
        "Give {@game.book.title(palm.number)}"
      </button>
    </div>
  }
}

view Room(village: Village, left: Int) {
  live game = session.game
  live price = words.well_price_words(@game.orchards)
  live founders = @game.founders().filter(it => it.1.has_room_in.has(village))

  <div class="line room">
    <i><Icon name={icons.shovel}/></i>
    <span>
      <small>
        "Room for {left.with_noun("more orchard", "more orchards")}: {village.wish}, named and new here, with a well for {@price}"
      </small>
    </span>
  </div>
  if @game.season != :winter or @founders.is_empty() { return }
  <div class="row">
    for (plot, palm) in @founders key plot {
      variety = palm.variety else continue
      title = @game.book.title(variety.number)
      <button
        class="small founder"
        aria-label="Found an orchard of {title} at {village.title}, from plot {plot + 1}"
        aria-description={@price}
        disabled={not @game.can_pay_for_well()}
        on.click={session.play(:found(plot, village))}
      >
        "Plant {title} {words.sex_and_sweetness(variety.nature)} here"
        <small>"From plot {plot + 1} · {@price}"</small>
      </button>
    }
  </div>
}
