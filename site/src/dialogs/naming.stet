// The dialog in which a seedling shows what it is, and a variety gets its name.
import icons { Icon }
import widgets/dialog
import ../rules/book { Book, NameRefusal, longest_name }
import ../rules/names { suggest_name }
import ../rules/nature { Variety }
import ../session
import ../traits { Emblem, Traits }
import ../words

pub view Naming(variety: Variety) {
  live book = session.game.book
  live is_named = @book.is_named(variety.number)
  var suggestions = 0
  var name =
    session.game.book.entry(variety.number).name else suggest_name(session.game.book, variety)
  live refusal = @book.check_name(variety.number, @name)

  fn suggest_another() {
    @suggestions += 1
    @name = suggest_name(@book, variety, @suggestions)
  }

  fn give_name() {
    if @refusal is not none { return }
    session.play(:name(variety.number, @name))
    session.finish_naming(variety.number)
  }

  <dialog.AlertDialog
    class="story"
    aria-label="Name a variety"
    on.close={session.finish_naming(variety.number)}
  >
    <div class="portrait"><Emblem nature={variety.nature}/></div>
    <hgroup>
      <h2>
        if @is_named { {@book.title(variety.number)} } else { {verdict(@book, variety)} }
      </h2>
      <p>"No. {variety.number} · {words.origin(@book, variety.number)}"</p>
    </hgroup>
    <dl class="facts"><Traits nature={variety.nature}/></dl>
    <form on.submit={give_name()}>
      <div class="name-field">
        <input
          aria-label="Name"
          autofocus
          autocomplete="off"
          aria-invalid={@refusal is not none}
          aria-describedby="name-hint"
          value={edit @name}
        />
        <button
          type="button"
          class="icon"
          aria-label="Suggest another name"
          on.click={suggest_another()}
        >
          <Icon name={icons.dices}/>
        </button>
      </div>
      <p id="name-hint" class="hint" class.alarm={@refusal is not none}>{hint(@refusal)}</p>
      <footer>
        <button type="button" on.click={session.finish_naming(variety.number)}>
          if @is_named { "Cancel" } else { "Leave it nameless" }
        </button>
        <button class="primary" disabled={@refusal is not none}>"Give the name"</button>
      </footer>
    </form>
  </dialog.AlertDialog>
}

fn hint(refusal: NameRefusal?) -> Text {
  match refusal {
    none => "Only a named variety earns renown, or can be given away."
    some(:blank) => "Type a name, or roll for one."
    some(:too_long) => "A name has {longest_name} letters at most."
    some(:taken) => "Another variety has that name."
    some(:reserved) => "That’s what another palm is called until it has a name."
    some(:not_flowered) => "It can’t be named until it flowers."
  }
}

// Judges a variety against the others of its sex that the garden has known.
fn verdict(book: Book, variety: Variety) -> Str {
  others = book.entries.filter_map(entry => entry.variety).filter(it => it.number != variety.number)
  rivals = others.filter(it => it.nature.sex == variety.nature.sex)
  lead = variety.nature.sweetness - (rivals.map(it => it.nature.sweetness).max() else 0)
  if variety.nature.sex == :male {
    return if lead > 0 { "A male, and the finest yet" } else { "A male, with only pollen to give" }
  }

  match lead {
    0 => "A female, as sweet as the best"
    -1 => "A female, and a good one"
    -2 => "A female, but a plain one"
    else => if lead > 0 { "A female, and the sweetest yet" } else { "A female, but a poor one" }
  }
}
