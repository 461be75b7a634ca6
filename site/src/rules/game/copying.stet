// Can a palm be copied? The page has two questions, and both suppose that the palm will be watered
// whenever that's still possible.
//
// - A palm's card asks `copying_by_the_end`, which stops at year 63.
// - The Varieties table asks `can_ever_be_copied`, which doesn't.
part of game

pub type Copying = ready(winters_left: Int) | to_come | no_more

// The card's question: what can be cut from it in the winters that are still to be played?
pub fn Game.copying_by_the_end(self, palm: Palm) -> Copying {
  next = @at_next_cutting(palm) else return :no_more
  winters_to_play = last_year - @year + (if @season == :winter { 1 } else { 0 })
  winters_left = min(end_of_youth - next.age, winters_to_play)
  if winters_left <= 0 { return :no_more }
  if palm.offshoots > 0 { return :ready(winters_left) }
  if next.has_offshoot_by(next.age + winters_left - 1) { :to_come } else { :no_more }
}

// The table's question: would it give an offshoot at all, if the years went on?
pub fn Game.can_ever_be_copied(self, palm: Palm) -> Bool {
  @at_next_cutting(palm)?.has_offshoot_by(last_offshoot_age) else false
}

// The palm as it'll be when an offshoot can next be taken, or none if it'll have died by then. Once
// winter is over, nothing can change what the year does to it.
fn Game.at_next_cutting(self, palm: Palm) -> Palm? {
  claim if @season == :winter { result == palm } else { has_aged(palm, result) }

  if @season == :winter { return palm }
  var older = copy palm
  older.end_year()
  if older.is_dead() { none } else { older }
}
