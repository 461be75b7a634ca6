// What "Share out the water" does.
import ../calendar { Year }
import ../game { Game }
import ../grove { Plot, plot_count }
import ../palm { Palm, is_sluice_set }
import ../sharing {
  Request, better_males, given, had_its_turn, request_of, taken, taken_before, turn,
}
import ./water { goes_round, shares_drunk, shares_given, shares_needed }

pub spec fn is_shared_out(before: Game, after: Game) -> Bool {
  moves_only_sluices(before, after)
    and goes_round(after)
    and wastes_none(after.grove.plots, shares_given(before))
    and puts_those_at_stake_first(after.grove.plots, before.year, shares_given(before))
    and follows_the_order(after.grove.plots, before.year, shares_given(before))
}

spec fn moves_only_sluices(before: Game, after: Game) -> Bool {
  after.chronicle == before.chronicle and every plot in 0..plot_count {
    if after.grove.plots[plot] is some(now) {
      is_sluice_set(before.grove.plots[plot], now, now.is_watered)
    } else {
      before.grove.plots[plot] is none
    }
  }
}

// No palm is dry whose need fits in what's left over.
spec fn wastes_none(plots: [Palm?], flow: Int) -> Bool {
  opaque

  require plots.size == plot_count

  every plot in 0..plot_count {
    if plots[plot] is some(palm) and not palm.is_watered {
      shares_needed(palm) > flow - plots.sum(shares_drunk)
    }
  }
}

// No palm dies of thirst for the sake of palms that could have done without, or that fall anyway.
spec fn puts_those_at_stake_first(plots: [Palm?], year: Year, flow: Int) -> Bool {
  opaque

  require plots.size == plot_count

  every plot in 0..plot_count {
    if is_at_stake(plots[plot], year) and plots[plot] is some(palm) and not palm.is_watered {
      shares_needed(palm) > flow - drunk_by_those_at_stake(plots, year)
    }
  }
}

// A palm is watered just when its need fits in what those before it have left.
spec fn follows_the_order(plots: [Palm?], year: Year, flow: Int) -> Bool {
  opaque

  require plots.size == plot_count

  every plot in 0..plot_count {
    if plots[plot] is some(palm) {
      palm.is_watered == (shares_needed(palm) <= flow - drunk_before(plots, year, plot))
    }
  }
}

// A palm is at stake if only water would keep it alive. This goes by what the year's end is proved
// to do, which in the last year is nothing.
spec fn is_at_stake(plot: Palm?, year: Year) -> Bool {
  year != 63 and plot is some(palm) and palm.lives_only_if_watered()
}

spec fn drunk_by_those_at_stake(plots: [Palm?], year: Year) -> Int {
  require plots.size == plot_count

  range_list(0, plot_count)
    .sum(plot => if is_at_stake(plots[plot], year) { shares_drunk(plots[plot]) } else { 0 })
}

spec fn drunk_before(plots: [Palm?], year: Year, plot: Plot) -> Int {
  require plots.size == plot_count

  range_list(0, plot_count).sum(other => if goes_before(plots, year, other, plot) {
    shares_drunk(plots[other])
  } else {
    0
  })
}

spec fn goes_before(plots: [Palm?], year: Year, one: Plot, other: Plot) -> Bool {
  require plots.size == plot_count

  group(plots, year, one) < group(plots, year, other)
    or (group(plots, year, one) == group(plots, year, other) and is_better(plots, one, other))
}

spec fn group(plots: [Palm?], year: Year, plot: Plot) -> Int {
  require plots.size == plot_count

  if is_at_stake(plots[plot], year) { return 1 }
  if is_ready_male(plots[plot]) and rivals(plots, plot) < 2 { 2 } else { 3 }
}

spec fn rivals(plots: [Palm?], plot: Plot) -> Int {
  require plots.size == plot_count

  range_list(0, plot_count)
    .count(other => is_ready_male(plots[other]) and is_better(plots, other, plot))
}

spec fn is_better(plots: [Palm?], one: Plot, other: Plot) -> Bool {
  require plots.size == plot_count

  merit(plots[one]) > merit(plots[other])
    or (merit(plots[one]) == merit(plots[other]) and one < other)
}

// A hidden seedling has no sweetness to be judged by.
spec fn merit(plot: Palm?) -> Int {
  if plot is some(palm) and palm.is_known { palm.true_variety().nature.sweetness } else { 0 }
}

spec fn is_ready_male(plot: Palm?) -> Bool {
  plot is some(palm)
    and palm.is_known
    and palm.true_variety().nature.sex == :male
    and palm.years_to_go == 0
}

pub spec fn are_set_to(plots: [Palm?], is_watered: [Bool]) -> Bool {
  every plot in 0..plot_count {
    if plots[plot] is some(palm) { palm.is_watered == is_watered[plot] }
  }
}

// The rest shows that `share_out`, which knows the palms only by their requests, keeps these laws.
spec fn are_requests_of(requests: [Request], plots: [Palm?], year: Year) -> Bool {
  plots.size == requests.size == plot_count
    and every plot in 0..plot_count { plots[plot]?.is_dead() != true }
    and every plot in 0..plot_count { requests[plot] == request_of(plots[plot], year) }
}

pub proof fn turns_keep_the_laws(
  plots: [Palm?],
  year: Year,
  requests: [Request],
  is_watered: [Bool],
  flow: Int,
) {
  require are_requests_of(requests, plots, year)
    and is_watered.size == plot_count
    and are_set_to(plots, is_watered)
  require every plot in 0..plot_count { had_its_turn(requests, is_watered, flow, plot) }
  claim plots.sum(shares_drunk) == taken(requests, is_watered)
  claim follows_the_order(plots, year, flow)
  claim wastes_none(plots, flow)
  claim puts_those_at_stake_first(plots, year, flow)

  // What the sharing gave to each plot is what its palm now drinks.
  prove every plot in 0..plot_count {
    given(requests, is_watered, plot) == shares_drunk(plots[plot])
  }

  prove plots.sum(shares_drunk) == range_list(0, plot_count).sum(plot => shares_drunk(plots[plot]))
  prove every plot in 0..plot_count {
    taken_before(requests, is_watered, plot) == drunk_before(plots, year, plot)
  } by {
    takings_agree(plots, year, requests, is_watered, plot)
  }

  // A dry palm didn't fit at its turn, and later turns only leave less. Only palms at stake go
  // before one that is.
  prove every plot in 0..plot_count {
    drunk_before(plots, year, plot) <= plots.sum(shares_drunk)
      and if is_at_stake(plots[plot], year) {
        drunk_before(plots, year, plot) <= drunk_by_those_at_stake(plots, year)
      }
  }
}

proof fn takings_agree(
  plots: [Palm?],
  year: Year,
  requests: [Request],
  is_watered: [Bool],
  plot: Plot,
) {
  require are_requests_of(requests, plots, year) and is_watered.size == plot_count
  require every other in 0..plot_count {
    given(requests, is_watered, other) == shares_drunk(plots[other])
  }

  claim taken_before(requests, is_watered, plot) == drunk_before(plots, year, plot)

  prove every other in 0..plot_count {
    turn(requests, other) == (group(plots, year, other), -merit(plots[other]), other)
  } by {
    turns_agree(plots, year, requests, other)
  }
}

proof fn turns_agree(plots: [Palm?], year: Year, requests: [Request], plot: Plot) {
  require are_requests_of(requests, plots, year)
  claim turn(requests, plot) == (group(plots, year, plot), -merit(plots[plot]), Int(plot))

  prove better_males(requests, plot) == rivals(plots, plot)
}
