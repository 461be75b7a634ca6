// The seven villages: what each hopes for, and what it has been given.
import icons { Icon }
import ../rules/valley { Village }
import ../session
import ../traits { Emblem }

pub view Valley() {
  <p class="hint">
    "Each village wants one offshoot of a named variety. It copies the gift every seven years, so an early gift casts the most shade."
  </p>
  <ul class="choices villages">
    for village in Village.all { <VillageRow village={village}/> }
  </ul>
}

view VillageRow(village: Village) {
  live game = session.game
  live gift = @game.gift_to(village)
  live donor = @game.best_donor(village)

  <li class="choice" class.later={@game.year < village.asks_from}>
    if @gift is some(gift) {
      <Emblem nature={gift.variety.nature}/>
      <span>
        <b>{village.title}</b>
        <small>
          "Has {gift.palms_in(@game.year).with_noun("palm", "palms")} of {@game.book.title(gift.variety.number)}, given in year {gift.year}"
        </small>
      </span>
    } else {
      <i><Icon name={icons.house}/></i>
      <span>
        <b>{village.title}</b>
        <small>
          if @game.year < village.asks_from {
            "From year {village.asks_from}, hopes"
          } else {
            "Hopes"
          }
          " for {village.wish}, and offers {village.reward} silver"
        </small>
      </span>
      if @game.season == :winter and @donor is some(plot) and @game.plots[plot] is some(palm) {
        <button
          class="small"
          aria-label="Give {@game.book.title(palm.number)} to {village.title}"
          on.click={session.play(:give(plot, village))}
        >
          "Give {@game.book.title(palm.number)}"
        </button>
      }
    }
  </li>
}
