# Reviews

## 2027-01-08, after friends were added (c9263a6)

I played the built site in Chromium. In 139 random games, from every start and against every kind of rival, I compared it with a separate model of the rules: about 3,000 bills with their marks and first years, 750 prices, 345 letters, 27 offers at or a dollar under the least that's accepted, Undo and reloads. Every figure agreed, and nothing panicked. I also tried double clicks, double taps and Enter twice on the buttons that change the game, a drag, two tabs, saves that were cut short, full storage, and windows from 360 to 1920 px wide.

Below, "the first game" is the one that a first visit opens, with its years ended, no move of yours, and every letter refused. Where cash is given, I set it in the save.

### Bugs

**1. When the browser's storage is full, plans that were already saved are lost.**

- Input: in 1831 of the first game, draw Heron Bend at 12 ft and mark Middle Ford. Reload, and the plan is there. Fill the site's localStorage to its limit under another key. End the year, and the page says "Your changes couldn't be saved on this device." Reload.
- Right answer: the game as it was last saved, in 1831, with its plan. README.md says that each site keeps its plan until you carry it out or discard it, and the plan was saved before the storage filled.
- What it did: it opened in 1831 with no plan at any site, and said nothing of that. They didn't come back when I freed the storage and ended the year again.
- A move does it too. In 1831, choose a breast wheel at Heron Bend, fill the storage, press Build it, and reload. The wheel isn't built and the cash is back at $1,741, but the plan is gone.

### For the owner to decide

README.md allows each of these, or leaves it open.

1. **Changing a wheel and changing it back cuts the damages for a higher dam.** In 1832 of the first game, with $60,000, buy High Force. Draw Heron Bend at 20 ft, with a breast wheel and a woolen mill, ponding. Lyman would lose $4,377. Give High Force an undershot wheel first, for $0, and she'd lose $808, and Thayer and Pike less too. Build, paying what's asked, and put the overshot wheel back for $350. The river ends up the same, within the year, and you have $13,457 in place of $5,811. Lyman gets $1,212 for a dam that takes $4,377 from her, which is against the spirit of SPEC.md. Should all of a year's free work be put back, as sluices are?
2. **Your plan can cost a neighbor thousands, and owe them nothing.** Damages are reckoned after the marked mills are pulled down. In 1838, with $60,000, draw Heron Bend at 18 ft, with a breast wheel and a woolen mill, and mark Middle Ford and Otter Leap. Nobody asks for anything, and one press takes $3,181 from Crane's fortune in 1850. A rival whose dam needs consent has to pay you for their whole plan. Should you have to pay them for yours?
3. **Work that needs consent but hurts nobody still cuts a mill's price.** README.md's example holds: in 1832, $55 of work takes Middle Ford from $11,718 to $4,647.
4. **The rivals' free moves can cost you a lot, with no letter.** The worst that I saw took $3,971 from your fortune in 1850 at one year's end.
5. **A friend doesn't always take a full fifth off the least that they'd settle for,** as the ticket asks, since SPEC.md has them insist on their loss. In 1844, with $30,000, agree to Thayer's letter and draw Heron Bend at 14 ft. She refuses $3,386 and takes $3,387, her loss. A fifth off her usual $3,928 would be $3,143. With the same dam in each later year, my model has her at that floor in three of the five, so it isn't rare.
6. **A double click on Undo takes back two moves.** In 1830, build a breast wheel and then a flour mill, and double click Undo. Both go, and there's no Redo, nor do their plans come back. A double click on End counts once. Should this?
7. **Plans whose save can't be read go with no notice,** though an unreadable game has one.

## 2027-01-08, a second look, at the page (1b08583)

The review above checked the money, so I looked at the rest of the built site, in Chromium. The code is the same, so its bug is still open. "The first game" and cash are as above.

- **Old saves.** I built four earlier versions (0958a12, f6fe63a, eba1dbe and 911bea2), began 35 random games in them, and finished those in this one. Each kept its year, cash, income and plans, and the 17 letters that were waiting still stood.
- **What's drawn.** On 780 screens of those games, the plates, gauge, wheel and works cards, water chart, standings and final result agreed with a separate model.
- **Presses.** I double clicked the buttons and switches of the board, the bill, the letters and the dialogs, including those that make no move, and no second click changed the game. Nor did a held Enter, or a second tap on End within 0.4 s. I also dragged the dam out of the window.
- **Browsers and screens.** I tried blocked storage, Back to a cached page, a frozen tab, dark mode, forced colors, and windows from 320 to 2560 px wide and down to 200 px high.
- **Speed.** Against ruthless rivals, a year ends in under 0.1 s, or 0.4 s with the processor slowed four times.

Nothing panicked, and I found no wrong figure.

### Bugs

**1. A finished giant is told to get larger works, a higher dam or a better wheel, and there are none.** It's only wrong advice, and changes no figure.

- Input: in 1844 of the first game, with $30,000, draw Heron Bend at 24 ft, with a turbine and a cotton factory, ponding. Mark Otter Leap and Middle Ford, and pay what's asked. Read the note beside the board in each season.
- Right answer: advice that can be followed, or none. The cotton factory is the largest works, 24 ft is the tallest dam that README.md allows, and every other wheel's card shows that it would earn less there.
- What it did: in the freshet and in ordinary water it said "The works run flat out all day. Larger ones could use more of the river's power." In the drought it said "The works could use more power, from a higher dam or a better wheel."

### For the owner to decide

1. **Enter twice on New game replaces your game and its plans for good.** In 1838, put the focus on New game and press Enter twice, 0.1 s apart. The second press accepts the dialog before its warning can be read, and Undo is off. Should the dialog open on Cancel?
2. **A pond can be emptied past a wheel that's standing still.** In 1839 of the first game, draw Heron Bend with a breast wheel and a fulling mill, ponding, and show the drought. The mill needs 12 units to turn. Its pond saves 11, and spills them all at 6 am. At 10 am, 9 arrive and it stands idle again, where the 11 would have run it flat out. Earnings, prices and damages all rest on this. Should a pond wait until its water can turn the wheel?
3. **Of several offers that are too low, only the first offends.** In 1838, with $60,000, draw Heron Bend at 24 ft, and offer Thayer, Pike and Lyman $0 each. The page says that each will be refused, and that "anyone who turns you down won't hear another offer this year". Only Thayer is offended. Draw 7 ft, and Pike takes $2,442 that same year.
4. **A reload ends Undo.** In 1832, pull down Heron Bend and reload, and it can't be taken back. README.md says that Undo takes back your moves in the current year, and doesn't give this exception.
5. **Two displays are poor.** Under 345 px wide, End runs off the right edge, by 25 px at 320. With forced colors on a dark theme, the water chart's figures are nearly black on black.
