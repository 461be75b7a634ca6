// Whether a palm can still be copied.
part of game

// The palm as it'll be when an offshoot can next be taken, or none if it'll have died by then. Once
// winter is over, nothing can change what the year does to it.
pub fn Game.at_next_cutting(self, palm: Palm) -> Palm? {
  claim if @season == :winter { result == palm } else { has_aged(palm, result) }

  if @season == :winter { return palm }
  var older = copy palm
  older.end_year()
  if older.is_dead() { none } else { older }
}

pub fn Game.can_copy(self, palm: Palm) -> Bool {
  @at_next_cutting(palm)?.can_be_copied() else false
}

// The winters that are still to be played while this palm is young enough to have an offshoot.
pub fn Game.winters_to_cut(self, palm: Palm) -> Int {
  next = @at_next_cutting(palm) else return 0
  winters_to_play = last_year - @year + (if @season == :winter { 1 } else { 0 })
  (end_of_youth - next.age).clamp(0, winters_to_play)
}

// Whether it would have one in any of those winters, if it were watered every year.
pub fn Game.can_copy_in_time(self, palm: Palm) -> Bool {
  next = @at_next_cutting(palm) else return false
  winters = @winters_to_cut(palm)
  winters > 0 and next.has_offshoot_by(next.age + winters - 1)
}
