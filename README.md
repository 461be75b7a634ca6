# Seven Years to a Date

A game about raising an oasis of date palms, on one small spring, through three gardeners' lifetimes. A stone takes seven years to show whether it's a marvel, a dud or a male. An offshoot is a sure copy, but only a young palm has any.

It's a web page of HTML and SVG, written in Stet. Stet's pages are experimental, and this one has been tried only in Chromium.

    stet run --watch    # serves it at http://127.0.0.1:8080 (needs Node 22.15 or later)
    stet test           # checks the code and runs its tests, some of them in Chromium
    stet prove          # proves the rules below
    stet release        # writes the site to site/dist

## How to play

A game lasts 63 years, and is saved in the browser as you go.

- **In winter,** choose an empty plot to sow a stone or plant an offshoot. Click a palm's drops to leave it dry, or open its card to water, fell, name or copy it. Spend silver on water and ladders, and give offshoots to the seven villages.
- **In spring,** gather pollen from the males and dust the females, before their blooms close. From the second year, **Pass the year** has the gardener make a sensible round for you.
- **In autumn,** the dates are sold, and their stones are kept for sowing.

Each grown palm of a named variety, in the garden or down the valley, adds its sweetness to your renown. The page's **How to play** (or the `?` key) has the numbers and the shortcuts.

## The rules that it keeps

These are proved, in site/src/rules, for every move that returns:

- **An offshoot has its parent's sex and variety,** whether it's planted or given away. In the garden, all palms of one variety are alike in every trait.
- **A palm gives three offshoots at most,** and has none from the age of 16. Every palm that's planted is either a new, hidden seedling or one of those offshoots.
- **A seedling's nature is fixed at planting.** No move changes what a standing palm is.
- **It stays hidden until it flowers,** which takes at least seven years. Until then, two seedlings that differ only in nature have the same need for water, bloom and crop, and neither gives out its variety.
- **Fruit sets only from pollen gathered before that bloom closes.** The pollen comes from a male in bloom that same spring, and reaches the female while she's open. Such pollen always takes, and every crop that's set is picked.
- A stone's sweetness is within the range that's worked out for it before sowing.
- Spring never begins with more water in use than the spring gives, and silver never goes below zero. Working out those two amounts of water is only tested.
- A refused move changes nothing.

The rest is only tested: that the page shows nothing of a seedling, and all else that it draws and says; that allowed moves are accepted; when offshoots sprout; climbs and pinches; prices, droughts, names, advice and renown; the gardener's own round; and saving and Undo. The tests play whole games too. That a held key doesn't repeat is neither proved nor tested.

## Choices where the brief is silent

- "Before that bloom closes" is read strictly. Pollen must be gathered and carried before the female closes, and doesn't keep to the next spring.
- A gardener's lifetime is 21 working years. For the last seven, there are two climbs a week and not three, before ladders.
- Offshoots that aren't cut wither when the palm turns 16. A planted offshoot starts at the age of three.
- A female that flowers for the first time needs only a seedling's share of water that year, so the water can't give her away.
- One year in each seven, after the first seven, is a drought that takes a third of the water. It's forecast a year ahead.
- Stones from a harvest can be sown any number of times for seven winters. Wild stones are free, so a garden can always recover.
- One of the two inherited seedlings is always an early female, so that the third spring brings a find.
- Undo goes back as far as the start of the year or a first flowering, so it can't be used to look at a seedling. It's forgotten on a reload, or when another tab makes a move.
- The saved game holds each seedling's nature, so someone who reads the browser's storage can look. A save that can't be read, or whose palms break the rules, gives way to a new garden.

## The code

| In site/src | |
|-|-|
| rules/ | The game, with no vars or views. Begin with palm.stet, then grove.stet and game.stet |
| session.stet | The game in play, with saving, Undo and the passing of a year |
| picture/ | The oasis in SVG, and the buttons that lie over it |
| panel/, records/, dialogs/ | The season's work, the family's records, and the dialogs |

It uses Stet's look, icons, dialogs, tabs, toasts, tooltips, shortcuts, data table and undo. It leaves out extra/tree_view, since a pedigree has two parents to each palm and a tree has one, and extra/zoomable, since the whole garden fits on a phone and taps there are for tending palms.
