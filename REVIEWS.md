# Reviews

## 2027-01-09, of afff786

Two small bugs, both in what the page says. I found no way to break the rules of SPEC.md or the ticket's "Must hold", and no panic.

### What I tried

All of it was on the built site, in Chromium. Gardens that are spelled out below were loaded as saves.

- Four games of random clicks, played to the end from a new garden and from the saves of years 5, 30 and 50. After each click, a separate model checked the sharing and its button, the water, the renown, lost varieties, Undo, the offshoots and the pollen's weeks. Each game was the same after a reload.
- Double clicks on planting, felling, founding, sharing and "Begin spring", at two window sizes. A held Enter, shortcuts inside dialogs, and Ctrl+Z after sharing.
- Sixteen odd names, with markup, control characters, emoji and other scripts, and a reload after each. Long names at 360 pixels: only one of sixteen W's made the page scroll sideways.
- A save cut short, a second bad save after it (both texts were kept), a browser killed twice in a row, and a save with orchards opened by the release before them.

### Bugs, worst first

1. **A palm's card counts winters that come after the game's end.**
   - Input: in the winter of year 63, open the card of a palm aged 10 that has 2 offshoots. Then end the game, and open the card of one aged 14 that has 1.
   - Right: this is the last winter for the first, and it's too late for the second. There's no winter after year 63, and The valley already counts its spare offshoots that way. A player who trusts the card puts off a gift or an orchard, and loses its renown.
   - Seen: "2 ready, 6 winters left". Then, under "The last evening", "1 ready, next winter is the last".
2. **A name in Arabic script scrambles the figures beside it.**
   - Input: open test/support/year-5.json. Rename The Watchman to `غنامي` and Old Honey to `برحي`. Begin spring, and in week 2 gather from plot 4 and dust plot 7. Next winter, choose an empty plot.
   - Right: the pouch shows his name, `♂2` and `3 pinches`. The cross shows its mother over `♀5` and its father over `♂2`, as it does with other names. The page accepts these names, and they're a likely choice for date palms.
   - Seen: from left to right, the pouch is drawn as `3 · 2♂`, the name, and `pinches`, so the count is parted from its word. The cross has the father's name over `♀5`, and the mother's over `♂2`.

### For the owner to decide

README.md gives each of these as a choice or a limit. I tried them, and each can hurt a player.

1. **Should sharing water a palm that will fall of age anyway?** In a drought of 6 shares, four grown females, none hardy, each have a thirst of 2. Their sweetness is 7, 6, 5 and 4, and the first is 41 years old. Sharing waters her, and leaves the last dry. Both die, and both varieties are lost, though there was water for all three that could live.
2. **Should thirst count in year 63, when no palm can die?** With 11 shares, take two females of sweetness 7, four of sweetness 1 with a thirst of 2, and two males. All are grown, none is hardy, and each female fills 4 baskets. Sharing leaves both sweet females dry, and the last harvest sells for 12 silver. Leaving three poor ones dry by hand brings 92. The advice says that each of those three "will die", and none does. The ticket's first group is only the palms that "would die if left dry this year".
3. **Should hidden seedlings come after even the poorest palms?** In year 1, with 10 shares, take four grown females (none hardy) and two grown males, all of sweetness 1, and one new seedling. Share every winter. The seedling is left dry in nine of them, and flowers in year 17 and not year 8. It keeps the secret, but How to play says only that seedlings go last.
4. **Should there be a way to get a set-aside garden back?** I founded an orchard in year 50, opened the release before orchards, and made one move. Today's page then opened a garden of year 1, and said nothing. The old garden's text is under `oasis.unread`, but nothing on the page can restore it. The ticket lets this limit stay.

## 2027-01-09, a second look, of 859af7f

One small bug, in what the page draws. I found no way to break the rules of SPEC.md or the ticket's "Must hold", and no panic. The code is the same as in the review above, so its findings still stand.

### What I tried

I looked where that review didn't, on the built site in Chromium. Gardens that are spelled out below were loaded as saves.

- Five earlier releases (7322303, b984d99, 336a191, 58d307a and 67b99e3), each built and played twice to the end by random clicks. All 320 saves taken along the way, in every season, opened today with the same year, tags, water, climbs, harvest, silver and renown.
- Two live tabs: both passing the year at once, one frozen, and one brought back by the Back button. They agreed each time. Of two moves made 4 ms apart or less, one was lost without a word, and from 16 ms both were kept. No player is that quick, so I don't count it.
- Storage that's full (the year was kept), storage that's blocked (the page says so), and a new garden over an unreadable save (its text was kept).
- Emulated touch, with double taps and double clicks on giving, planting and felling. The keyboard alone, a phone on its side, dark mode, forced colors, and larger default fonts at fifteen widths. Only a 24-pixel font at 900 pixels made tags and buttons overlap, by a few pixels.
- The largest book, of 126 varieties, on a processor slowed four times. The slowest click that I timed, "Name it", took 0.4 seconds.
- Sorting the Varieties table, the Chronicle, and the gardener's round against play by hand.

Not tried: other browsers, a screen reader, a real touch screen or a power cut.

### Bug

1. **In a high-contrast theme, the Sweetness column and the bloom weeks are blank.**
   - Input: turn on forced colors, as Windows' contrast themes do (I emulated `forced-colors: active`). Open test/support/year-50.json, share out the water, and begin spring.
   - Right: the Varieties table shows each variety's sweetness, and each row of In bloom shows its two weeks, as they do in ordinary colors. The game turns on both.
   - Seen: every cell under "Sweetness" is empty. Red Finger grows only in the valley, so it has no tag or card to look at instead. Each row of In bloom has the same empty box, at the current week, so mid-spring and late palms look alike in week 1. A seedling's tag loses its growth bar too.

### For the owner to decide

Each of these looks deliberate, and each can hurt a player.

1. **Should "Pass the year" keep scarce pollen for the best females?** Take one mid-spring male with 2 pinches, two early females of sweetness 1 that fill 2 baskets, and two late ones of sweetness 7 that fill 6. All are grown and watered. The gardener spends both pinches on the poor pair, and the harvest sells for 4 silver. By hand it's 132. The advice doesn't say that pollen is short, and the passed year can't be undone. README.md calls this round "sensible".
2. **Should the round care who the father is?** Take an early male of sweetness 1, a mid-spring male of sweetness 7, and a mid-spring female of sweetness 7. The gardener never gathers from the sweet male, though there are climbs to spare, so that year's stones are ♀7 × ♂1. If the player gathers from both, picks the first pouch under "Choose the father" and then passes the year, the other pouch is used. Neither the page nor README.md says that the round ignores this choice.
3. **Should a dry palm's card promise an offshoot?** A variety's only palm is 13, has given two offshoots, has none now, and is left dry. Its card says "None just now, more to come", and the table says "Can be copied". After "Begin spring" they say "None, and no more will come" and "No offshoots left". Watered, it sprouts one more. No advice tells that this is its last chance, and How to play says only that a dry palm doesn't "grow or flower".
4. **Should the page recall a variety that was never named?** Open test/support/year-5.json, begin spring, and reload while the naming dialog is up. The dialog doesn't come back, and the new male stays "No. 5". He's left out of the table and earns no renown (12, and not 16), and the next winter's advice doesn't mention him. He can still be named from his card.
