// The improvements that silver can buy.

// A channel adds a share of water each year, and a ladder adds a climb each week of spring.
pub type Work = channel | ladder

const channel_prices = [30, 50, 80, 120, 170, 230, 300, 380, 470, 570]
const ladder_prices = [90, 320]

pub data Works { channels: Int = 0, ladders: Int = 0 }

// The price of the next one, or none if there are no more to build.
pub fn Works.price(self, work: Work) -> Int? {
  match work {
    :channel => channel_prices.get(@channels)
    :ladder => ladder_prices.get(@ladders)
  }
}

pub fn Works.add(edit self, work: Work) {
  match work {
    :channel => @channels += 1
    :ladder => @ladders += 1
  }
}

test "each work costs more than the last, until there are no more to build" {
  prices = Work.all.map(work => {
    var works = Works {}, paid = List<Int>()
    while works.price(work) is some(price) {
      paid.push(price)
      works.add(work)
    }

    paid
  })

  expect prices[0] == [30, 50, 80, 120, 170, 230, 300, 380, 470, 570] and prices[1] == [90, 320]
}
