// Which palms get the water, when the player asks for it to be shared out.
import ./grove { Plot, plot_count }
import ./palm { Palm, deadly_thirst }

pub const males_put_first = 2

// All that the sharing knows of a plot. It's only what the player can see, or else the palms that
// were left dry would give a seedling away. An empty plot asks for nothing.
pub data Request {
  need: Int = 0,
  would_die: Bool = false,
  would_give_pollen: Bool = false,
  // This is 0 for a hidden seedling, which puts it after every known palm of its group.
  sweetness: Int = 0,
}

pub fn request_of(plot: Palm?) -> Request {
  palm = plot else return Request {}
  nature = palm.known()?.nature
  Request {
    need: palm.water_need(),
    would_die: palm.thirst >= deadly_thirst - 1,
    would_give_pollen: nature?.sex == :male and palm.years_to_go == 0,
    sweetness: nature?.sweetness else 0,
  }
}

// Whether each plot is watered.
pub fn share_out(requests: [Request], flow: Int) -> List<Bool> {
  var is_watered = List.filled(plot_count, false), left = flow
  for plot in turns(requests) {
    if requests[plot].need <= left {
      is_watered[plot] = true
      left -= requests[plot].need
    }
  }

  is_watered
}

fn turns(requests: [Request]) -> List<Plot> {
  plots: List<Plot> = List.filled_by(plot_count, plot => plot)
  plots.sorted_by(plot => (group(requests, plot), -requests[plot].sweetness, plot))
}

fn group(requests: [Request], plot: Plot) -> Int {
  if requests[plot].would_die { return 1 }
  if requests[plot].would_give_pollen and better_males(requests, plot) < males_put_first {
    2
  } else {
    3
  }
}

fn better_males(requests: [Request], plot: Plot) -> Int {
  List.filled_by(plot_count, other => Int(other)).count(other => {
    requests[other].would_give_pollen
      and (-requests[other].sweetness, other) < (-requests[plot].sweetness, Int(plot))
  })
}
