// The table of named varieties, and what has become of each.
import fields
import extra/data_table { Query, column }
import ../rules/legacy { Fate, Standing, silver_per_point, standings }
import ../rules/seen { SeenGame }
import ../session
import ../traits { Emblem, Sweetness }
import ../words

data Line {
  number: Int,
  name: Text,
  sweetness: Int,
  fate: Fate,
  in_garden: Int,
  in_valley: Int,
  shade: Int,
}

Line is fields.Fields

fn line_for(game: SeenGame, standing: Standing) -> Line {
  Standing { variety, in_garden, in_valley, fate, shade } = standing
  name = game.book.entry(variety.number).bare_title()
  Line {
    number: variety.number,
    name,
    sweetness: variety.nature.sweetness,
    fate,
    in_garden,
    in_valley,
    shade,
  }
}

pub table fate_words(fate: Fate) -> Str {
  :thriving  => "Can be copied"
  :spreading => "Safe in the valley"
  :fading    => "No offshoots left"
  :lost      => "Lost"
}

pub view Varieties() {
  var shows_lost = false

  // A page has room for all the varieties of an ordinary game, lost ones too.
  var query = Query { page_size: 50 }
  live named = standings(session.game)
  live lost = @named.count(it => it.fate == :lost)
  live listed = @named.filter(it => @shows_lost or it.fate != :lost)
  live lines = @listed.map(it => line_for(session.game, it))
  live columns = [
    column("name", "Variety"),
    column("sweetness", "Sweetness", width: 104),
    column("fate", "Fate", width: 176),
    column("in_garden", "Garden", width: 80, numeric: true),
    column("in_valley", "Valley", width: 80, numeric: true),
    column("shade", "Shade", width: 80, numeric: true),
  ]
  live table = data_table.table(
    @lines,
    line => "{line.number}",
    @columns,
    @query,
    default_sort: "-shade",
    on.query: @query = value,
  )

  <p class="hint">
    "Each grown palm of a named variety casts shade equal to its sweetness. Renown is all that shade, and a point for every {silver_per_point} silver harvested."
  </p>
  if @lost > 0 {
    <label>
      <input type="checkbox" role="switch" checked={edit @shows_lost}/>
      "Show {@lost.with_noun("lost variety", "lost varieties")}"
    </label>
  }
  <data_table.Table table={@table} label="Named varieties" empty="No named variety is alive.">
    view cell(line, field) {
      match field {
        "name" => <Title number={line.number}/>
        "sweetness" => <Sweetness level={line.sweetness}/>
        "fate" => <span class="fate {line.fate.name}">{fate_words(line.fate)}</span>
        else => "{@table.cell_text(line, field)}"
      }
    }
  </data_table.Table>
  if @table.page_count > 1 { <data_table.Footer table={@table}/> }
}

view Title(number: Int) {
  live book = session.game.book

  variety = @book.entry(number).variety else return

  <div class="variety">
    <Emblem nature={variety.nature}/>
    <span>
      <b>{@book.title(number)}</b>
      <small>"{words.kind(variety.nature)} · {words.origin(@book, number)}"</small>
    </span>
  </div>
}
