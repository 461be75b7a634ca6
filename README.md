# Seven Years to a Date

This is a game about raising an oasis of date palms, on one small spring, through three gardeners' lifetimes. A stone takes seven years to show whether it's a marvel, a dud or a male. An offshoot is a sure copy, but only a young palm has any. You play for renown, which comes from the named varieties that you leave growing.

It's a web page of HTML and SVG, written in Stet. Stet's pages are experimental, and this one has been tried only in Chromium.

## Starting it

    stet run --watch     # serves it at http://127.0.0.1:8080 (needs Node 22.15 or later)
    stet test            # checks the code and runs its tests, some of them in Chromium
    stet test --scripts  # also runs those in test/, which drive Chromium from Node
    stet prove           # proves the laws
    stet release         # writes the site to site/dist

## A first year

A new garden has two females named Old Honey and Red Finger, a male named The Watchman, and two seedlings.

1. It's winter, and the gauge says "7 of 9 shares of water in use." Click the **+** on any empty plot, and choose **Wild stone**. Seedling 6 appears, and takes an eighth share.
2. Press **Begin spring**. No bloom is open in week 1, so press **Next week**.
3. Press **Gather** on The Watchman, and then **Dust** on Old Honey.
4. Press **Next week**. Red Finger has now opened, so press **Dust** on her too.
5. Press **Next week**, and then **Harvest**. The page says "8 baskets sold for 36 silver."
6. Press **On to winter**, and click an empty plot. It now offers stones of your own, such as **Old Honey × The Watchman**.

The page's **How to play** (or the `?` key) has the keyboard's shortcuts, and the numbers by which palms grow, thirst, sprout and die.

## The rules

A line marked **Limit** is something that the owner has settled will stay.

### The years

- A game lasts 63 years, and each gardener works for 21 of them. The end of year 63 leaves the palms as they are, so none dies in it.
- In winter you plant empty plots, and spend silver on water and ladders. A palm's card lets you water, fell, name or copy it. In spring you carry pollen, and in autumn the dates are sold.
- Silver comes only from a harvest or a village's reward.
- Each grown palm of a named variety, in the garden or down the valley, adds its sweetness to your renown.

### Stones and seedlings

- A seedling's nature is fixed at planting, and its sweetness is within the range that's shown before sowing. It stays hidden until it flowers, which takes seven watered years.
- A harvest's stones can be sown any number of times for seven winters. Wild stones are free, so a garden can always recover.
- One of the two inherited seedlings is always an early female, so that the third spring brings a find.

### Offshoots

- An offshoot has its parent's sex and variety, and all palms of one variety are alike in every trait. A planted offshoot starts at the age of three, and is known from the start.
- A palm gives three offshoots at most. Those that aren't cut wither when it turns 16.
- A palm's card counts only the winters that are still to be played, and promises no offshoot that would come after year 63. The fates in the Varieties table look past the end.
- **Limit:** "More to come" and "Can be copied" suppose that the palm is watered. A dry palm sprouts no offshoot.

### Water

- Click a palm's drops in winter to water it or leave it dry. Spring can't begin with more water in use than the spring gives.
- A female that flowers for the first time needs only a seedling's share that year, so the water can't give her away.
- One year in each seven, after the first seven, is a drought that takes a third of the water. It's forecast a year ahead.
- A palm is *at stake* if it would die dry this year and live if watered. A palm of 41 falls anyway, so it's never at stake, and nor is any palm in year 63.

**Share out the water**, by the gauge in winter, decides afresh for every palm. One Undo takes it all back, and nothing is shared out unasked.

- First come the palms at stake, then the two best males that would flower if watered, and then all the others. A male who was in the first group still counts among the two.
- Within each group, and in choosing the males, the sweetest goes first, and a tie goes to the lower plot.
- Each palm is watered if its whole need fits in what's left, and is passed over if it doesn't.
- **Limit:** Hidden seedlings go last in their group and are never among the two males, since the order would otherwise give them away. So in a crowded garden they can wait years to flower.

### Pollen

- Fruit sets only from pollen that's gathered from an open male in the garden, and a pinch of it has to reach the female while she's open. Pollen doesn't keep to the next spring.
- Gathering and dusting each take a climb. There are three climbs a week before ladders, and two in a gardener's last seven years.
- Each female gets the pouch that you chose that spring under "Choose the father", until it's empty, and otherwise the sweetest. The choice isn't saved. It's forgotten on a reload, when another tab makes a move, or when Undo takes its gathering back.
- From the second year, **Pass the year** has the gardener make the round for you.
- **Limit:** The gardener doesn't plan ahead, to save scarce pollen or to wait for a sweeter male.

### The valley

- Each of the seven villages has room for three orchards, of different named varieties that meet its wish. Every orchard takes one offshoot from the garden, in winter.
- A village pays for its first orchard, which is its gift. Each of the others needs a well, and brings no reward. The game's first well costs 200 silver, and each next one 100 more.
- An orchard casts shade from the day that it's begun. It's never lost, and its palms never die.
- Every seven years an orchard gains a palm, and has one offshoot to spare for six winters. An empty plot can take it, for 20 silver a point of sweetness.
- The valley's list names only winters that are still to be played. So a spare offshoot's last winter is year 63 at the latest, and once that winter is over, the year of the next offshoot is shown.

### Names

- Every variety is offered a real name, however many flower in a game. A female is offered one for her color, for as long as any of those is free.
- A name can't read the same as another variety's, whatever its capitals or spacing. Titles such as "Seedling 9" and "No. 9" are kept for the ninth stone, even before it's sown.
- U+2800, the blank Braille cell, counts as a space and is kept as one. A name in an earlier save stays as it is.
- **Limit:** A reload closes the naming dialog. The palm's card can still name it.

### Advice and lists

- The advice says that each dry palm at stake will die. Of the other dry palms that could each be watered, it names a single one, and counts several in one line.
- **Limit:** That count leaves out the palms that it says will die.
- A palm that suits a village is offered for an orchard even when silver is short, with its button disabled. The advice speaks of an orchard only when the well can be paid for.
- An empty plot lists the garden's offshoots first. The valley's follow, from the sweetest and then from the older orchard.
- Until you ask for the rest, an empty plot lists only the five most promising crosses, and the Varieties table leaves out the lost ones. A page of the table has 50 rows.
- Choosing a row of the In bloom list selects its palm in the picture, as its tag does.

### Layout

- From 360 pixels up, no tag, Gather or Dust is cut off or lies on another. A small picture's tags leave out the names, and a name that's wider than its plot ends in "…". The palm's card has it in full.
- A name in a right-to-left script reads in its own direction, and the words and figures around it keep their order.
- With forced colors, a point of sweetness, a week in bloom and a year that has passed are solid, and the rest are hollow or only a line. The current week has a ring, and the picture keeps its own colors.

### Undo and other tabs

- Undo goes back as far as the start of the year or a first flowering, so it can't be used to look at a seedling. It's forgotten on a reload, or when another tab makes a move.
- A tab that has slept through another's moves drops the first thing that it's asked to do, says so, and shows the garden as it now is.

### Saving

- The garden is saved as you go, as `oasis` in Stet's `:unsent` area, which is copied to IndexedDB. The save holds each seedling's nature, so someone who reads the browser's storage can look.
- A killed browser keeps every move that was made two seconds or more before. The page may then show an earlier state until that copy has been read (about a tenth of a second, when it was measured), and a move made in that instant is dropped.
- A save that can't be read, or whose parts disagree, gives way to a new garden, and the page says so. At the next move, its text is kept under `oasis.unread`, in the same area as the save was.
- **Limit:** The page can't restore a garden that was set aside in that way.
- Earlier releases saved under `oasis` in plain local storage. Such a garden opens as it was left, and that key is removed once a newer save has been stored. A tab that still has the old page then needs a reload.
- The release before orchards can't read a save in which one has been founded or an offshoot has come home. A tab that still has that page treats the save as unreadable, and would replace it at its next move, so reload it.

## What is proved

These hold for every move in every game, new or loaded.

- **Offshoots are true copies,** whether they're planted, given away or sent home, so a variety is the same in the garden, the valley and the book. No palm has them beyond its limit or its youth. Each cut makes one palm or one orchard, and every other new palm is an orchard's spare offshoot or a hidden seedling.
- **The valley makes nothing from nothing.** Every orchard is cut from a garden palm and then stays, with the same village, variety and year. A village keeps to its room and its wish, and pays only once. Wells and spare offshoots cost what the rules say. Each spare offshoot comes home once at most, and only within its winters.
- **A seedling's nature is fixed,** within its stone's range. No move changes what a standing palm is.
- **A seedling stays hidden until it flowers.** Until then the book has no variety or name for it, and the chronicle can record only its felling or its death. Two games that differ only in their hidden seedlings allow the same moves, and keep the same palms, book, orchards, pollen, harvests, stones and silver until a seedling flowers. Even then, the seedlings that are still hidden look the same in both.
- **The page is given nothing that depends on a hidden nature.** It gets only a summary, a `SeenGame`, which tells nothing of the luck to come but next year's drought.
- **Fruit sets only from pollen that came in time,** and such pollen always takes if there's a climb left. Every crop that's set is picked once, and nothing else is.
- **Silver and stones are earned.** Silver has no other source than those above, and never goes below zero. The garden's own stones come only from its harvests, and last for their seven winters.
- **The years keep their course.** The calendar never runs back, spring waits until the water goes round, and palms grow, thirst, sprout and die by their numbers. No move changes the luck that picks the droughts.
- **Sharing out the water follows its order,** and changes nothing but which palms are watered. It never uses more than the year gives, or leaves dry a palm whose need fits in what's left over. A palm at stake is left dry only if others at stake have left too little for it, though that may not save as many as could be saved. The check for whether sharing would change anything is proved too.
- **A move is accepted just when the rules allow it,** and then does what it says and touches no other plot. A refused move changes nothing, and no move panics.

### What the proofs suppose

- They take some things from the code as they are: which years are dry, which names are allowed, what each village asks and pays, the prices of works, stones and dates, and a stone's range.
- They suppose that picking the dry years, checking a name and working out a `SeenGame` never panic.
- The proofs of secrecy compare games that have the same droughts.

### Kept by the compiler

Only site/src/keeper.stet holds the game in play. By the `only` lines in package.stet, nothing else can use the browser's storage, and no view can call a method of a `Game`, a `Grove` or a `Palm`. So a view that asks for a hidden nature doesn't compile, and a new field of `SeenGame` that depended on one would fail its proof.

Nothing proves those two files. An edit to keeper.stet could hand out the whole game or its saved text, or let Undo go back past a flowering, and then only tests would notice.

### Checked as it runs

A save is checked as it's read, against every claim on `Game` and on its parts. So its book, orchards, pollen, harvest and stones must agree with its palms, its chronicle must be about stones that were sown, and its silver, works and climbs must be in range. Its names, and the dates in its book and chronicle, aren't checked. Nor is whether it was reached by fair play.

## What is only tested

- **The page.** No proof covers what it draws and says, whether a `SeenGame` is a true account of its game, which move a button or a key makes, or when a button is disabled. The tests read these back, and try held keys, double clicks and twelve window sizes. test/names.mjs measures the order of the text beside names such as Arabic ones. test/contrast.mjs reads the pixels with forced colors, light and dark, as Chromium emulates them.
- **What the proofs take from the code** is only tested. So are the garden that Noura inherits (apart from its keeping the laws), how a stone takes after its parents, the names that are offered, and that the chronicle is true and misses nothing.
- **What's worked out for the player.** This is the advice, the ranks and renown, an orchard's palms and shade, how long a palm can still be copied, the years given for spare offshoots, and the order of the lists.
- **The gardener's round.** Tests check the round itself, which pouch is used, and that passing the year shares out no water.
- **The rest of secrecy.** Random games in secrets.tests check that neither the chronicle nor a refusal's reason, which the page isn't told, gives a seedling away. test/secrets.mjs compares pages that differ only in their hidden seedlings, in each season and with a seedling in each plot. It looks at every element, attribute and text but the data table's random ids.
- **Saving, Undo, beginning again and a second tab.** These replace the whole game with one that keeps the laws, but that it's the right one is only tested. So is that an earlier release's save opens with the same palms, watering, gifts, silver and renown. Tests change each value of three saves in turn, and of a fourth's orchards, and show the page whichever are still read. test/crash.mjs kills a real Chromium two seconds after each way of saving. A power cut hasn't been tried.

The tests also play whole games, both careful and careless, and check the spare offshoots and the sharing against plain models.

## The code

| In site/src | |
|-|-|
| rules/ | The game, with no vars or views. Begin with palm.stet, then grove.stet and game.stet. seen.stet is what the page gets of it |
| rules/game/ | The parts of game.stet, with its moves and questions by subject |
| rules/laws/ | What the game is proved to keep to, which is claimed on `Game` and `Game.play`. The laws have their own copies of the numbers, so a change of balance is made in both |
| keeper.stet | The whole game, secrets and all, with saving and Undo |
| session.stet | What the player is doing: the selection, the naming and the passing of a year |
| words.stet, telling.stet | The page's wording of palms and prices, and of news and advice |
| picture/ | The oasis in SVG, and the buttons that lie over it |
| panel/, records/, dialogs/ | The season's work, the family's records, and the dialogs |
| rules/gardens.tests | Every garden that the tests share, and the pieces for building others |
| rules/playing.tests, rules/damage.tests, gestures.tests | The tests' ways to play a game, to damage a save and to work the page |

The saves in test/support are in the layout that earlier releases wrote, so don't regenerate them. Since saves are checked against the laws, a change to a number such as a reward can rule out old ones. `stet check` says when it would.

The page uses Stet's look, icons, dialogs, tabs, toasts, tooltips, shortcuts, data table and undo. It leaves out extra/tree_view, since a pedigree has two parents to each palm and a tree has one. It also leaves out extra/zoomable, since the whole garden fits on a phone and taps there are for tending palms.
