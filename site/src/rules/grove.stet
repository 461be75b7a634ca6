// The garden's fourteen plots, and the work that's done on the palms in them.
import json { Json }
import ./laws/water { shares_drunk }
import ./nature { Nature, Variety }
import ./palm { Day, Palm, Pollen, has_aged, has_met_spring, is_sluice_set }

pub const plot_count = 14

pub type Plot = Int where 0 <= it < plot_count

pub type GroveRefusal = plot_taken | plot_empty | no_offshoot | not_open

pub type Grove { pub readonly plots: List<Palm?>, pub readonly seedlings_sown: Int }
  claim @plots.size == plot_count and @seedlings_sown >= 0
  claim every plot in @plots {
    if plot is some(palm) { 1 <= palm.number() <= @seedlings_sown }
  }
  claim every plot in @plots {
    if plot is some(palm) { not palm.is_dead() }
  }
  // All the palms of a variety have the same sex, and are alike in every other way too. A hidden
  // seedling is the only one of its kind.
  // allow(slow-guard): The first claim limits the plots to fourteen.
  claim every i, a in @plots {
    every j, b in @plots {
      if i != j and a is some(one) and b is some(other) and one.number() == other.number() {
        one.true_variety() == other.true_variety() and one.is_known
      }
    }
  }

pub Grove is Json

pub fn Grove.new() -> Grove {
  Grove { plots: List<Palm?>.filled(plot_count, none), seedlings_sown: 0 }
}

// Each palm, with the plot that it stands in.
pub fn Grove.palms(self) -> List<(Plot, Palm)> {
  claim every it in result { @plots[it.0] == it.1 }

  var palms = List<(Plot, Palm)>()
  for plot in 0..plot_count {
    if @plots[plot] is some(palm) { palms.push((plot, palm)) }
  }

  palms
}

pub fn Grove.count(self, is_wanted: fn(Palm) -> Bool) -> Int {
  @plots.count(plot => plot is some(palm) and is_wanted(palm))
}

pub fn Grove.water_need(self) -> Int {
  claim result == @plots.sum(shares_drunk)

  @plots.sum(plot => if plot is some(palm) and palm.is_watered { palm.water_need() } else { 0 })
}

pub fn Grove.sow(edit self, plot: Plot, nature: Nature) {
  claim succeeds == (old @plots[plot] is none)
  claim if succeeds {
    @plots[plot] is some(palm) and palm.true_variety().nature == nature and palm.known() is none
  }

  if @plots[plot] is not none { fail GroveRefusal.plot_taken }
  @plots[plot] = Palm.seedling(Variety { number: @seedlings_sown + 1, nature })
  @seedlings_sown += 1
}

pub fn Grove.transplant(edit self, from: Plot, to: Plot) {
  claim succeeds
    == (old @plots[to] is none and old @plots[from] is some(parent) and parent.offshoots > 0)
  claim if succeeds {
    old @plots[from] is some(parent)
      and @plots[to] is some(child)
      and child.true_variety() == parent.true_variety()
      and @plots[from]?.offshoots == parent.offshoots - 1
  }

  if @plots[to] is not none { fail GroveRefusal.plot_taken }
  @plots[to] = @cut_offshoot(from)
}

// Plants an offshoot from outside the garden, of a variety that has flowered here.
pub fn Grove.plant(edit self, plot: Plot, variety: Variety) {
  proved require 1 <= variety.number <= @seedlings_sown and every other in @plots {
    if other is some(palm) and palm.number() == variety.number { palm.known() == variety }
  }

  if @plots[plot] is not none { fail GroveRefusal.plot_taken }
  @plots[plot] = Palm.offshoot(variety)
}

pub fn Grove.cut_offshoot(edit self, plot: Plot) -> Palm {
  edit parent = @plots[plot] else fail GroveRefusal.plot_empty
  parent.cut_offshoot() else fail GroveRefusal.no_offshoot
}

pub fn Grove.fell(edit self, plot: Plot) -> ignorable Palm {
  @plots[plot].take() else fail GroveRefusal.plot_empty
}

pub fn Grove.set_watered(edit self, plot: Plot, is_watered: Bool) {
  edit palm = @plots[plot] else fail GroveRefusal.plot_empty
  palm.set_watered(is_watered)
}

pub fn Grove.set_sluices(edit self, is_watered: [Bool]) {
  proved require is_watered.size == plot_count
  claim @seedlings_sown == old @seedlings_sown
  claim every plot in 0..plot_count {
    if old @plots[plot] is none {
      @plots[plot] is none
    } else {
      is_sluice_set(old @plots[plot], @plots[plot], is_watered[plot])
    }
  }

  for plot in 0..plot_count {
    if edit @plots[plot] is some(palm) { palm.set_watered(is_watered[plot]) }
  }
}

pub fn Grove.begin_spring(edit self, year: Int) {
  claim @seedlings_sown == old @seedlings_sown
  claim every plot in 0..plot_count { has_met_spring(old @plots[plot], @plots[plot], year) }

  for plot in 0..plot_count {
    if edit @plots[plot] is some(palm) { palm.begin_spring(year) }
  }
}

pub fn Grove.gather(edit self, plot: Plot, today: Day) -> Pollen {
  edit palm = @plots[plot] else fail GroveRefusal.plot_empty
  palm.gather(today) else fail GroveRefusal.not_open
}

pub fn Grove.dust(edit self, plot: Plot, pollen: Pollen, today: Day) {
  edit palm = @plots[plot] else fail GroveRefusal.plot_empty
  if not palm.dust(pollen, today) { fail GroveRefusal.not_open }
}

// Every palm gets a year older, and those that have died are cleared away.
pub fn Grove.end_year(edit self) {
  claim @seedlings_sown == old @seedlings_sown
  claim every plot in 0..plot_count { has_aged(old @plots[plot], @plots[plot]) }

  for plot in 0..plot_count {
    if edit @plots[plot] is some(palm) {
      palm.end_year()
      if palm.is_dead() { @plots[plot] = none }
    }
  }
}
