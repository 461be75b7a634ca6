# Seven Years to a Date

A game about raising an oasis of date palms, on one small spring, through three gardeners' lifetimes. A stone takes seven years to show whether it's a marvel, a dud or a male. An offshoot is a sure copy, but only a young palm has any.

It's a web page of HTML and SVG, written in Stet. Stet's pages are experimental, and this one has been tried only in Chromium.

    stet run --watch     # serves it at http://127.0.0.1:8080 (needs Node 22.15 or later)
    stet test            # checks the code and runs its tests, some of them in Chromium
    stet test --scripts  # also runs those in test/, which drive Chromium from Node
    stet prove           # proves the rules below
    stet release         # writes the site to site/dist

## How to play

A game lasts 63 years, and is saved in the browser as you go.

- **In winter,** choose an empty plot to sow a stone or plant an offshoot. Click a palm's drops to leave it dry, or open its card to water, fell, name or copy it. Spend silver on water and ladders, and give offshoots to the seven villages.
- **Share out the water,** by the gauge in winter, decides afresh for every palm. First come the palms that only water would keep alive this year, then the two best males that would flower if watered, and then all the others. A palm of 41 falls anyway, and no palm dies in year 63, so the sharing and the "will die" advice treat those as if they had no thirst. A male who was in the first group still counts among the two. Within each group, and in picking the males, the sweetest goes first, hidden seedlings go last, and a tie goes to the lower plot. Each is watered if its whole need fits in what's left, and one that doesn't fit is passed over. One Undo takes it all back, and nothing is shared out unasked.
- **In spring,** gather pollen from the males and dust the females, before their blooms close. From the second year, **Pass the year** has the gardener make a sensible round for you. The gardener uses the pouch that you picked that spring until it's empty, and otherwise the sweetest.
- **In autumn,** the dates are sold, and their stones are kept for sowing.
- **Down the valley,** a village has room for three orchards, each of a different named variety that meets its wish. The first is its gift. Each of the others takes an offshoot and a well, in winter, and brings no reward. The game's first well costs 200 silver, and each next one 100 more.
- **An old favorite can come home.** Every seven years an orchard gains a palm, and has one offshoot to spare for six winters. An empty plot can take it, for 20 silver a point of sweetness.

Each grown palm of a named variety, in the garden or down the valley, adds its sweetness to your renown. The page's **How to play** (or the `?` key) has the numbers and the shortcuts.

## The rules that it keeps

### Proved

These hold for every move in every game, new or loaded. The laws are in site/src/rules/laws, and are claimed on `Game` and `Game.play`.

- **An offshoot has its parent's sex and variety,** whether it's planted, given away or sent home. All palms of one variety are alike in every trait, in the garden, the valley and the book. An orchard is never lost, and its village, variety and year never change.
- **A palm gives three offshoots at most,** and has none from the age of 16. Each cut makes one palm or one orchard. Every other palm that's planted is an orchard's spare offshoot, or a new, hidden seedling.
- **The valley makes nothing from nothing.** Every orchard that's begun takes one offshoot from a garden palm. Each spare offshoot comes home once at most, within its six winters, and is exactly the variety that its orchard was given.
- A village has three orchards at most, of different varieties that meet its wish, and pays only for the first. The first well costs 200 silver, and each next one 100 more. An offshoot that comes home costs 20 silver a point of sweetness.
- **A seedling's nature is fixed at planting.** No move changes what a standing palm is. A stone's sweetness is within the range that's worked out for it before sowing.
- **It stays hidden until it flowers,** which takes seven watered years. Until then its page in the book has no variety and no name, and the chronicle can record only its felling or its death. No move gives it away: two games that differ only in their hidden seedlings allow the same moves, and keep the same palms, book, orchards, pollen, harvests, stones and silver until a seedling flowers. Even then, the seedlings that are still hidden look the same in both.
- **The page is given nothing that depends on a hidden nature.** It gets only a summary of the game, a `SeenGame`. That tells nothing of the luck to come, except whether next year brings a drought.
- **Fruit sets only from pollen gathered before that bloom closes.** The pollen is gathered from an open male in the garden that same spring, and a pinch of it reaches the female while she's open. Such pollen always takes, if there's a climb left. Every crop that's set is picked once, and nothing else is. The calendar never runs back.
- Silver comes only from a harvest or a village's reward, and never goes below zero. The garden's own stones come only from its harvests, and are kept for seven winters.
- Spring never begins with more water in use than the spring gives. Palms grow, thirst, sprout and die by the numbers in **How to play**, except at the end of year 63, which leaves them as they are. No move changes the luck that picks the droughts.
- **Sharing out the water** never uses more than the year gives, never leaves dry a palm whose need fits in what's left over, and changes nothing but which palms are watered. It takes the palms in the order given above, and waters each one whose need fits in what's left. A palm that would die dry and live if watered is left dry only if other such palms have left too little for it. That isn't a promise to save as many as could be saved, since the sweetest go first whatever they need. The check for whether sharing would change anything is proved too. That it disables the button is only tested.
- A move is accepted just when the rules allow it, and then does what it says and touches no other plot. A refused move changes nothing, and no move panics.

### Where the proofs stop

- They're about the game itself, and not what the page draws or says of it, or which move a button makes. They don't hide a seedling from someone who reads the browser's storage.
- The proofs of secrecy compare games that have the same droughts. They don't cover what a move writes in the chronicle, which the page shows, or the reason for a refusal, which it isn't told. That neither gives a seedling away is only tested, by random games in secrets.tests.
- That a `SeenGame` is a true account of its game is only tested. The proof says just that it tells no secret, and supposes that it's worked out without a panic.
- Undo, loading and beginning again replace the whole game. What they put there keeps the rules of a `Game`, but that it's the right one is only tested.
- The laws take some things from the code as they are: which years are dry, which names are allowed, what each village asks and pays, the prices of works, stones and dates, and a stone's range. All of these are only tested. The proof that no move panics also takes it on trust that picking the dry years and checking a name never do.

### Kept by the compiler

Only site/src/keeper.stet holds the game in play, and it gives the rest of the page a `SeenGame`, which has no place for a hidden nature or for the game's luck. By the `only` lines in package.stet, nothing else can use the browser's storage, and no view can call a method of a `Game`, a `Grove` or a `Palm`. So a view that asks for a hidden nature doesn't compile, whatever the method, attribute, text or plot. A new field of `SeenGame` that depended on one would fail the proof above.

That rests on keeper.stet and package.stet, which nothing proves. An edit to keeper.stet could hand out the whole game or its saved text, or let Undo go back past a flowering, and then only tests would notice. test/secrets.mjs compares every element, attribute and text of pages that differ only in their hidden seedlings, in each season and with a seedling in each plot. It leaves out the data table's random ids.

### Checked as it runs

A save is checked as it's read, against every claim on `Game` and on its parts. So its book, orchards, pollen, harvest and stones must agree with its palms, its chronicle must be about stones that were sown, and its silver, works and climbs must be in range. Its names, and the dates in its book and chronicle, aren't checked. Nor is whether it was reached by fair play.

### Only tested

All that the page draws and says; the garden that Noura inherits, apart from its keeping the rules; how a stone takes after its parents; that the chronicle is true and misses nothing; advice, ranks and renown, with the palms and shade that an orchard has; how long a palm can still be copied, and the years that The valley gives for spare offshoots; the order of an empty plot's offshoots; the page's look with forced colors, and the order of the text around a name; the gardener's own round, which pouch is used, and that passing the year shares out no water; the names that are offered; that tags and buttons keep clear of each other, at twelve window sizes from 360 pixels up; the keys, including one that's held, and double clicks; and saving, that an earlier release's save opens with the same palms, watering, gifts, silver and renown, Undo and a second tab. test/names.mjs measures the order of the text beside such names as Arabic ones. test/contrast.mjs reads the page's pixels with forced colors, as Chromium emulates them, light and dark. test/crash.mjs kills a real Chromium two seconds after each way of saving, and opens it again. A power cut hasn't been tried. The tests play whole games, both careful and careless. They check each orchard's spare offshoots against a plain model, and the sharing of random gardens against another. They also change each value of three saves in turn, and of a fourth's orchards, and show the page whichever are still read.

## Choices where the brief is silent

- "Before that bloom closes" is read strictly. Pollen must be gathered and carried before the female closes, and doesn't keep to the next spring.
- A gardener's lifetime is 21 working years. For the last seven, there are two climbs a week and not three, before ladders.
- Offshoots that aren't cut wither when the palm turns 16. A planted offshoot starts at the age of three.
- A female that flowers for the first time needs only a seedling's share of water that year, so the water can't give her away.
- One year in each seven, after the first seven, is a drought that takes a third of the water. It's forecast a year ahead.
- Sharing out the water goes only by what the player can see, since the order would otherwise give a hidden nature away. So a seedling that hasn't flowered comes after every known palm of its group, and is never one of the two males. A planted offshoot is known, and is judged by its sweetness from the start.
- The advice names each dry palm that only water would keep alive. Of the other dry palms that could each be watered, it names a single one, and counts several in one line.
- An empty plot lists the garden's offshoots, and then the valley's, from the sweetest and then from the older orchard.
- Stones from a harvest can be sown any number of times for seven winters. Wild stones are free, so a garden can always recover.
- One of the two inherited seedlings is always an early female, so that the third spring brings a find.
- A name can't read the same as another variety's, whatever its capitals or spacing. U+2800, the blank Braille cell, counts as a space, and is kept as one. A name in an earlier save stays as it is. Titles such as "Seedling 9" and "No. 9" are kept for the ninth stone, even before it's sown.
- A name in a right-to-left script reads in its own direction, and the words and figures around it keep their order.
- Every variety is offered a real name, however many flower in a game. A female is offered one for her color, for as long as any of those is free.
- The Varieties table leaves out the lost ones, and an empty plot lists only the five most promising crosses, until the player asks for the rest. A page of the table has 50 rows.
- The pouch that's picked under "Choose the father" isn't saved. It's forgotten on a reload, when another tab makes a move, or when Undo takes its gathering back, and the page then marks the sweetest.
- Choosing a row of the In bloom list selects its palm in the picture, as its tag does.
- From 360 pixels up, no tag, Gather or Dust is cut off or lies on another. A small picture's tags leave out the names, and a name that's wider than its plot ends in "…". The palm's card has it in full.
- With forced colors, a point of sweetness, a week in bloom and a year that has passed are solid, and the rest are hollow or only a line. The current week has a ring. The picture keeps its own colors.
- An orchard casts shade from the day that it's given or founded, and the valley's palms never die.
- A palm that suits a village is offered for an orchard even when silver is short, with its button disabled. The advice speaks of an orchard only when the well can be paid for.
- The valley names only winters that are still to be played. So a spare offshoot's last winter is year 63 at the latest, and once that last winter is over, the year of the next offshoot is shown.
- A palm's card also counts only winters that are still to be played, and promises no offshoot that would come after year 63. The Varieties table's fates still look past the end.
- Undo goes back as far as the start of the year or a first flowering, so it can't be used to look at a seedling. It's forgotten on a reload, or when another tab makes a move.
- A tab that has slept through another's moves drops the first thing that it's asked to do, says so, and shows the garden as it now is.
- The saved game holds each seedling's nature, so someone who reads the browser's storage can look. A save that can't be read, or whose parts disagree, gives way to a new garden, and the page says so. At the next move, its text is kept under `oasis.unread`, in the same area of the browser's storage as the save was.
- A killed browser keeps every move that was made two seconds or more before. The garden is saved as `oasis` in Stet's `:unsent` area, which is copied to IndexedDB. After a crash, the page may show an earlier state for an instant (about a tenth of a second, when it was measured) until that copy has been read, and a move made in that instant is dropped.
- Earlier releases saved under `oasis` in plain local storage. Such a garden opens as it was left, and that key is removed once a newer save has been stored. A tab that still has the old page then needs a reload.
- The release before orchards can't read a save in which one has been founded or an offshoot has come home. A tab that still has that page says so and shows another garden, so reload it. A move made there would replace the save, and keep its text under `oasis.unread`.

## Limits

The owner has settled that these stay.

- When the water is shared out, hidden seedlings go last in their group, and are never among the two males. So in a crowded garden they can wait years to flower.
- The advice's count of dry palms leaves out those that it says will die.
- The gardener doesn't plan ahead, to save scarce pollen or to wait for a sweeter male.
- "More to come" and "Can be copied" suppose that the palm is watered. A dry palm sprouts no offshoot.
- A reload closes the naming dialog. The palm's card can still name it.
- The page can't restore a garden that was set aside under `oasis.unread`.

## The code

| In site/src | |
|-|-|
| rules/ | The game, with no vars or views. Begin with palm.stet, then grove.stet and game.stet. seen.stet is what the page gets of it |
| rules/laws/ | What the game is proved to keep to. They have their own copies of its numbers, so a change of balance is made in both |
| keeper.stet | The whole game, secrets and all, with saving and Undo |
| session.stet | What the player is doing: the selection, the naming and the passing of a year |
| picture/ | The oasis in SVG, and the buttons that lie over it |
| panel/, records/, dialogs/ | The season's work, the family's records, and the dialogs |

The saves in test/support are in the layout that earlier releases wrote, so don't regenerate them.

Since saves are checked against the laws, a change to a number such as a reward can rule out old saves. `stet check` says when it would.

It uses Stet's look, icons, dialogs, tabs, toasts, tooltips, shortcuts, data table and undo. It leaves out extra/tree_view, since a pedigree has two parents to each palm and a tree has one, and extra/zoomable, since the whole garden fits on a phone and taps there are for tending palms.
