// Which palms get the water, when the player asks for it to be shared out.
import ./calendar { Year }
import ./grove { Plot, plot_count }
import ./palm { Palm }

pub const males_put_first = 2

// All that the sharing knows of a plot. It's only what the player can see, or else the palms that
// were left dry would give a seedling away. An empty plot asks for nothing.
pub data Request {
  need: Size = 0,
  needs_water_to_live: Bool = false,
  would_give_pollen: Bool = false,
  // This is 0 for a hidden seedling, which puts it after every known palm of its group.
  sweetness: Size = 0,
}

// The groups take their turns in this order. A palm is at stake if it needs water to live.
table Group  | place: Int {
  at_stake   | 1
  best_males | 2
  the_rest   | 3
}

pub fn requests_of(plots: [Palm?], year: Year) -> List<Request> {
  plots.map(plot => request_of(plot, year))
}

pub fn request_of(plot: Palm?, year: Year) -> Request {
  palm = plot else return Request {}
  nature = palm.known()?.nature
  Request {
    need: palm.water_need(),
    needs_water_to_live: palm.needs_water_to_live(year),
    would_give_pollen: nature?.sex == :male and palm.years_to_go == 0,
    sweetness: nature?.sweetness else 0,
  }
}

// Whether each plot is watered.
pub fn share_out(requests: [Request], flow: Int) -> List<Bool> {
  proved require requests.size == plot_count and flow >= 0
  claim result.size == plot_count and taken(requests, result) <= flow
  claim every plot in 0..plot_count { had_its_turn(requests, result, flow, plot) }

  order = in_turn(requests)
  var is_watered = List.filled(plot_count, false), left = flow
  for at, plot in order {
    invariant is_watered.size == plot_count and left == flow - taken(requests, is_watered) >= 0
    invariant every later in at..order.size { not is_watered[order[later]] }
    invariant every done in 0..at { had_its_turn(requests, is_watered, flow, order[done]) }

    spec before = is_watered
    if requests[plot].need <= left {
      is_watered[plot] = true
      left -= requests[plot].need
    }

    proof one_more_turn(requests, before, is_watered, flow, plot)
  }

  is_watered
}

fn in_turn(requests: [Request]) -> List<Plot> {
  proved require requests.size == plot_count
  claim every plot in 0..plot_count { result.has(plot) }
  claim every later in 0..result.size {
    every earlier in 0..later {
      turn(requests, result[earlier]) < turn(requests, result[later])
    }
  }

  plots: List<Plot> = List.filled_by(plot_count, plot => plot)
  plots.sorted_by(plot => turn(requests, plot))
}

pub fn turn(requests: [Request], plot: Plot) -> (Int, Int, Int) {
  proved require requests.size == plot_count

  (group(requests, plot).place, -requests[plot].sweetness, plot)
}

fn group(requests: [Request], plot: Plot) -> Group {
  proved require requests.size == plot_count

  if requests[plot].needs_water_to_live { return :at_stake }
  if requests[plot].would_give_pollen and better_males(requests, plot) < males_put_first {
    :best_males
  } else {
    :the_rest
  }
}

pub fn better_males(requests: [Request], plot: Plot) -> Int {
  proved require requests.size == plot_count

  List.filled_by(plot_count, other => Int(other)).count(other => {
    requests[other].would_give_pollen
      and (-requests[other].sweetness, other) < (-requests[plot].sweetness, Int(plot))
  })
}

// The rest is only for the proofs, which laws/sluices.stet goes on from.
pub spec fn given(requests: [Request], is_watered: [Bool], plot: Int) -> Int {
  if is_watered[plot] { requests[plot].need } else { 0 }
}

pub spec fn taken(requests: [Request], is_watered: [Bool]) -> Int {
  range_list(0, plot_count).sum(plot => given(requests, is_watered, plot))
}

pub spec fn taken_before(requests: [Request], is_watered: [Bool], plot: Plot) -> Int {
  range_list(0, plot_count).sum(other => if turn(requests, other) < turn(requests, plot) {
    given(requests, is_watered, other)
  } else {
    0
  })
}

pub spec fn had_its_turn(requests: [Request], is_watered: [Bool], flow: Int, plot: Plot) -> Bool {
  is_watered[plot] == (taken_before(requests, is_watered, plot) + requests[plot].need <= flow)
}

// Deciding for one more plot leaves the earlier decisions right.
proof fn one_more_turn(requests: [Request], before: [Bool], after: [Bool], flow: Int, plot: Plot) {
  require requests.size == before.size == after.size == plot_count and not before[plot]
  require every other in 0..plot_count {
    (other == plot or after[other] == before[other])
      and if before[other] { turn(requests, other) < turn(requests, plot) }
  }

  require after[plot] == (taken(requests, before) + requests[plot].need <= flow)
  claim taken(requests, after) == taken(requests, before) + given(requests, after, plot)
  claim had_its_turn(requests, after, flow, plot)
  claim every other in 0..plot_count {
    if turn(requests, other) < turn(requests, plot) {
      taken_before(requests, after, other) == taken_before(requests, before, other)
    }
  }

  sum_differs_at(
    range_list(0, plot_count),
    plot,
    it => given(requests, before, it),
    it => given(requests, after, it),
  )
}
