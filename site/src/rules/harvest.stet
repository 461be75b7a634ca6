// What the autumn brings in.
import ./grove { Grove, Plot, plot_count }
import ./nature { Sweetness }
import ./palm { Palm }
import ./seeds { Cross }

// One palm's crop.
pub data Picking { plot: Plot, cross: Cross, baskets: Size }

// The silver that a basket sells for.
pub table basket_price(sweetness: Sweetness) -> Size {
  1    => 1
  2    => 2
  3    => 3
  4    => 4
  5    => 6
  6    => 8
  else => 11
}

pub fn Picking.silver(self) -> Int { @baskets * basket_price(@cross.mother.nature.sweetness) }

// The crop of a first flowering and an old palm's are half of a full one, rounded up.
pub spec fn crop_at(plot: Int, plots: [Palm?]) -> [Picking] {
  if not 0 <= plot < plot_count { return [] }
  palm = plots.get(plot) else return []
  some(mother) = palm else return []
  :pollinated(pollen, _) = mother.bloom else return []
  bounty = mother.true_variety().nature.bounty
  baskets = if mother.times_flowered == 1 or mother.age >= 35 { (bounty + 1) / 2 } else { bounty }
  [Picking { plot, cross: Cross { mother: mother.true_variety(), father: pollen.father }, baskets }]
}

pub fn pick(grove: Grove) -> List<Picking> {
  // Every basket comes from a female that was given pollen gathered before her bloom closed.
  claim every picking in result {
    grove.plots[picking.plot] is some(palm)
      and palm.bloom is :pollinated(pollen, _)
      and picking.cross == Cross { mother: palm.true_variety(), father: pollen.father }
      and picking.cross.mother.nature.sex == :female
      and picking.cross.father.nature.sex == :male
      and pollen.gathered.week <= picking.cross.mother.nature.timing.closes
  }

  // No palm is picked twice.
  claim every later, picking in result {
    every earlier in 0..later { result[earlier].plot < picking.plot }
  }

  // And no crop is left on the palm.
  claim every plot in 0..plot_count {
    if grove.plots[plot] is some(palm) and palm.crop() > 0 {
      any picking in result { picking.plot == plot and picking.baskets == palm.crop() }
    }
  }

  claim result == range_list(0, plot_count).flat_map(plot => crop_at(plot, grove.plots))

  // This bounds what a harvest can earn.
  claim result.size <= plot_count and every picking in result { picking.baskets <= 6 }

  var pickings = List<Picking>()
  for plot in 0..plot_count {
    palm = grove.plots[plot] else continue
    :pollinated(pollen, _) = palm.bloom else continue
    mother = palm.known() else panic("a palm that has flowered is known")
    pickings.push(Picking {
      plot,
      cross: Cross { mother, father: pollen.father },
      baskets: palm.crop(),
    })
  }

  pickings
}
