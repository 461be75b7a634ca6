// How much water there is, and the move that shares it out.
part of game

const first_flow = 9
pub const palms_to_save_a_share = 4

pub fn Game.is_drought(self, year: Int) -> Bool { is_drought(@seed, year) }

// Grown palms shade the channels, so less water is lost to the sun.
pub fn Game.shade_saving(self) -> Int {
  @grove.count(palm => palm.is_grown()) / palms_to_save_a_share
}

pub fn Game.usual_flow(self) -> Int { first_flow + @works.channels + @shade_saving() }

// The shares of water that the spring gives this year.
pub fn Game.flow(self) -> Int {
  claim result == water.shares_given(self)

  if @is_drought(@year) { @usual_flow() * 2 / 3 } else { @usual_flow() }
}

// Whether each plot would be watered, if this year's water were shared out.
pub fn Game.sharing(self) -> List<Bool> { share_out(requests_of(@grove.plots, @year), @flow()) }

// Whether the palms are watered just as sharing would leave them.
pub fn Game.is_water_shared(self) -> Bool {
  claim result == sluices.are_set_to(@grove.plots, @sharing())

  sharing = @sharing()
  for plot in 0..plot_count {
    if @grove.plots[plot] is some(palm) and palm.is_watered != sharing[plot] { return false }
  }

  true
}

fn Game.share_water(edit self) {
  proved require @season == :winter
  claim sluices.is_shared_out(old self, self) and sluices.are_set_to(@grove.plots, old @sharing())

  spec before = self
  is_watered = @sharing()
  @grove.set_sluices(is_watered)
  prove water.shares_given(self) == water.shares_given(before)
  proof sluices.turns_keep_the_laws(
    @grove.plots,
    @year,
    requests_of(before.grove.plots, @year),
    is_watered,
    water.shares_given(before),
  )
}
