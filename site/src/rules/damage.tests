// Ways for tests to damage a save.
import json { Tree }
import ./game { Game }

fn replace_at(edit tree: Tree, path: [Str], value: Str) {
  step = path.first() else {
    tree = Tree.read_json(value) else panic("that isn't JSON")
    return
  }

  if edit tree is :list(items) {
    replace_at(edit items[step.to_int() else panic("a list needs a position")], path[1..], value)
  } else {
    var part = tree.get(step) else Tree.null
    replace_at(edit part, path[1..], value)
    if not tree.put(step, part) { panic("the save has no such part") }
  }
}

// Reads a save back, once the value at a path such as "gifts.0.year" has been replaced.
pub fn read_with(game: Game, path: Str, value: Str) -> Game? {
  var save = json.parse(json.encode(game)).tree()
  replace_at(edit save, path.split('.').list(), value)
  json.try_decode<Game>(save.json())
}

// The path of every value in a save, at any depth.
fn paths_in(node: json.Node) -> List<Text> {
  var parts = List<(Text, List<Text>)>()
  if node.as_list() is some(items) {
    for item in items { parts.push(("{parts.size}", paths_in(item))) }
  } else if node.as_object() is some(members) {
    for member in members { parts.push((member.name, paths_in(member.value))) }
  }

  parts.flat_map(((step, below)) => [step] + below.map(path => "{step}.{path}"))
}

// The games that are still read when any one value in the save is replaced by an odd one.
pub fn damaged_but_read(game: Game, within: Str = "") -> List<Game> {
  odd_values = ["-1", "0", "99", "{Int.max_value()}", "{Int.min_value()}", "true", "[]", "null"]
  paths = paths_in(json.parse(json.encode(game)).root()).filter(path => path.starts_with(within))
  games = paths.flat_map(path => odd_values.filter_map(value => read_with(game, path, value)))
  games.filter(it => it != game)
}
