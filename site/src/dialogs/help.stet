// The rules, in a few words for the first winter and in full for whoever asks.
import widgets/dialog
import widgets/shortcuts
import ../commands
import ../rules/calendar { last_year }
import ../rules/game { palms_to_save_a_share }
import ../rules/harvest { basket_price }
import ../rules/legacy { Rank, silver_per_point }
import ../rules/nature { top_sweetness }
import ../rules/palm {
  deadly_thirst, end_of_youth, first_offshoot_age, lifespan, offshoot_limit, old_age,
}
import ../rules/sharing { males_put_first }
import ../rules/valley {
  first_well_price, orchards_a_village, price_a_point, spare_winters, well_price_rise, years_a_palm,
}

pub view Welcome() {
  <section class="leaf welcome" aria-label="Welcome">
    <h3>"One small spring, three lifetimes"</h3>
    <p>
      "Old Honey bears the best dates in the valley, but she’s too old to copy. Only her stones can outlive her, and a stone keeps its secret for "
      <b>"seven years"</b>
      ". It may be a marvel, a dud, or a male."
    </p>
    <p>
      "Plant in winter, carry pollen in spring, and leave behind varieties that are worth a name. The number on each tag is its sweetness, out of {top_sweetness}."
    </p>
    <div class="row">
      <button class="small" on.click={commands.set_help_open(true)}>"Read the rules"</button>
    </div>
  </section>
}

pub view Help() {
  live prices = List.filled_by(top_sweetness, i => "{basket_price(i + 1)}").join(", ")

  <dialog.Dialog
    class="story help"
    aria-label="How to play"
    on.close={commands.set_help_open(false)}
  >
    <h2 tabindex="-1" autofocus>"How to play"</h2>
    <div class="topics">
      <Topic title="Stones are a gamble">
        "A seedling’s nature is fixed when it’s sown, and hidden until it flowers, after seven watered years. Half are male. It takes after both parents, so sweet fathers matter too. Hardiness, which Kiln Hill hopes for, comes only from wild stones and their descendants."
      </Topic>
      <Topic title="Offshoots are sure">
        "An offshoot is its parent over again, and flowers in four years. A palm sprouts {offshoot_limit} at most, every other year from age {first_offshoot_age}, and they wither at {end_of_youth}. Its crop halves at {old_age}, and it falls at {lifespan}."
      </Topic>
      <Topic title="Water is short">
        "A palm drinks one share, and a grown female two, unless she’s hardy. A dry palm doesn’t grow or flower, sprouts no offshoot, and gains a point of thirst. It dies at {deadly_thirst}, and a watered year takes one off. Every {palms_to_save_a_share} grown palms shade the channels enough to save a share."
      </Topic>
      <Topic title="One click shares it out">
        "“Share out the water” decides afresh for every palm. First come those that only water would keep alive, then the {males_put_first} best males that would flower (counting any in the first group), then all the others. Water can’t save a palm of {lifespan - 1}, and none dies in year {last_year}, so their thirst counts for nothing, here or in the advice. In each group the sweetest goes first, hidden seedlings last, and a tie to the lower plot. A palm whose whole need doesn’t fit in what’s left stays dry, and the next has its turn."
      </Topic>
      <Topic title="Pollen goes by hand">
        "A bloom is open for two weeks. Gather from an open male, and dust each female before she closes. Each takes a climb, and an old gardener has fewer. Pollen doesn’t keep past the spring."
      </Topic>
      <Topic title="Sweetness sells">
        "From sweetness 1 to {top_sweetness}, a basket fetches {@prices} silver. In its first year in flower, a palm bears half a crop. Silver deepens the spring, builds ladders and buys stones from the caravan."
      </Topic>
      <Topic title="Orchards spread your varieties">
        "A village has room for {orchards_a_village} orchards, each of a different named variety that meets its wish. It pays for the first, its gift. Found the others in winter, for an offshoot and a well, with no reward. The first well costs {first_well_price} silver, and each next one {well_price_rise} more, in any village. An orchard keeps its variety from being lost."
      </Topic>
      <Topic title="Old favorites come home">
        "Every {years_a_palm} years an orchard gains a palm, and has one offshoot to spare, which withers after {spare_winters} winters. In winter an empty plot can take it, for {price_a_point} silver a point of sweetness. It grows like any other offshoot, and the orchard loses no palm and no shade."
      </Topic>
      <Topic title="Shade is remembered">
        "Each grown palm of a named variety, here or in a village, adds its sweetness to your renown for as long as it stands. Every {silver_per_point} silver harvested adds one more. The highest ranks are “{Rank.green.title}” at {Rank.green.from}, and “{Rank.mother.title}” at {Rank.mother.from}."
      </Topic>
    </div>
    <div class="wide-only"><shortcuts.Sheet commands={commands.commands}/></div>
    <footer>
      <button class="primary" on.click={commands.set_help_open(false)}>"Back to the garden"</button>
    </footer>
  </dialog.Dialog>
}

view Topic(title: Str, children: view()) {
  <section><h3>{title}</h3><p>children()</p></section>
}
