// What the moves write in the chronicle.
part of game

fn Game.record(edit self, event: Event) {
  proved require records.event_fits(event, @book)

  @chronicle.push(Happening { year: @year, event })
}

// Records the loss of a named variety, if its last palm has just gone.
fn Game.mourn(edit self, variety: Int) {
  is_recorded = @chronicle.any(it => it.event == :lost(variety))
  if @book.is_named(variety) and not @has_survivor(variety) and not is_recorded {
    @record(:lost(variety))
  }
}

// Whether any palm of this variety is alive, here or down the valley.
pub fn Game.has_survivor(self, variety: Int) -> Bool {
  @grove.count(palm => palm.number() == variety) > 0
    or @orchards.any(orchard => orchard.variety.number == variety)
}
