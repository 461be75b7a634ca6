// The seven villages down the valley, and the orchards that they raise from the garden's offshoots.
import ./calendar { Year, last_year }
import ./nature { Nature, Variety }

pub const orchards_a_village = 3
pub const first_well_price = 200
pub const well_price_rise = 100
pub const years_a_palm = 7
pub const spare_winters = 6
pub const price_a_point = 20

pub table Village | title: Str       | asks_from: Int | reward: Size | wish: Str {
  two_wells       | "Two Wells"      | 2              | 30           | "any palm that fruits"
  salt_gate       | "Salt Gate"      | 9              | 60           | "a male"
  tamarisk        | "Tamarisk"       | 16             | 100          | "a female of sweetness 4 or more"
  kiln_hill       | "Kiln Hill"      | 24             | 160          | "a hardy female"
  long_market     | "Long Market"    | 31             | 220          | "a female that fills 5 baskets or more"
  pilgrims_rest   | "Pilgrims’ Rest" | 39             | 300          | "a female of sweetness 6 or more"
  seven_domes     | "Seven Domes"    | 47             | 400          | "a female of sweetness 7"
}

pub fn Village.wants(self, nature: Nature) -> Bool {
  is_female = nature.sex == :female
  match self {
    :two_wells => is_female
    :salt_gate => not is_female
    :tamarisk => is_female and nature.sweetness >= 4
    :kiln_hill => is_female and nature.is_hardy
    :long_market => is_female and nature.bounty >= 5
    :pilgrims_rest => is_female and nature.sweetness >= 6
    :seven_domes => is_female and nature.sweetness == 7
  }
}

pub data Orchard {
  village: Village,
  variety: Variety,
  year: Int,
  // A village's first orchard is its gift, which it pays for. Each of the others needs a well.
  is_gift: Bool = true,
  // The year in which it last sent an offshoot home.
  sent_home: Int? = none,
}

pub fn Orchard.reward(self) -> Size {
  if @is_gift { @village.reward } else { 0 }
}

// The price of the next well, which is the same in every village.
pub fn well_price(orchards: [Orchard]) -> Int {
  first_well_price + well_price_rise * orchards.count(orchard => not orchard.is_gift)
}

// The village copies its palm in turn, and has one more every seven years.
pub fn Orchard.palms_in(self, year: Int) -> Int { 1 + (year - @year) / years_a_palm }

// The year in which it got the newest of the palms that it has by then.
fn Orchard.newest_palm(self, year: Year) -> Int { year - (year - @year) % years_a_palm }

// Each palm that it gains leaves it an offshoot to spare, until that's sent home or withers.
pub fn Orchard.has_spare(self, year: Year) -> Bool {
  since = @newest_palm(year)
  is_taken = @sent_home is some(sent) and sent >= since
  since > @year and year - since < spare_winters and not is_taken
}

// The last winter in which its spare offshoot can be sent home, or the year of its next.
pub type Spare = until(Int) | next_in(Int) | no_more

// This counts only the winters that are still to be played.
pub fn Orchard.spare(self, year: Year, is_winter: Bool) -> Spare {
  since = @newest_palm(year)
  last = min(since + spare_winters - 1, last_year)
  if @has_spare(year) and (is_winter or year < last) { return :until(last) }
  if since + years_a_palm <= last_year { :next_in(since + years_a_palm) } else { :no_more }
}

pub fn Orchard.spare_price(self) -> Int { price_a_point * @variety.nature.sweetness }
