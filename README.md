# Six Feet of Fall

Six Feet of Fall is a game of dams, ponds and waterwheels, which you play in a browser. A river drops sixty feet from a lake to the sea, and five millers want it. A higher dam backs water against the wheel above, and a pond can starve the wheel below, so you grow by bargaining with your neighbors or buying them out. You start in 1830 with one gristmill, and the largest fortune in 1850 wins.

To start it, run this with Stet and Node 22.15 or later, and open the address that it prints.

    stet run --watch

Stet's pages are experimental, and this one has only been tried in Chromium.

## Your first turn

A first visit always opens the same game. If you've played before, use a private window to follow along, since New game draws other weather, prices and neighbors.

Your mill is at Heron Bend, which is already selected. You have $1,500, and it earns $241 a year.

1. Under Wheel, press **Breast**. The bill beside the choices comes to $350, and your income would go from $241 to $280. This is only a plan, and nothing is spent yet.
2. Under Works, press **Fulling mill**. The bill comes to $850, and your income would go to $383.
3. Turn on **Pond the night's water**. The bill is still $850, but your income would go to $510, and your fortune in 1850 would be $5,612 larger if nothing else changed. The valley shows that your pond would take $17 a year from the mill at Tide End. You owe nothing for that, since your dam is low.
4. Press **Build it**. You have $650 left.
5. Press **End 1830**. You're paid your $510, which makes $1,160, and the news tells what your four rivals have built. With their new ponds, and this year's weather and prices, your income for 1831 is $448.

Every turn goes like that. You can also drag a dam higher, build on a site that's for sale, buy a rival's mill, or keep a plan while you save up for it. Sooner or later a rival will write to ask for your consent, and you can agree or refuse.

In the rules and the tests, *the first game* means the one that a first visit opens, with its years ended, no move of yours, and every letter refused.

## The rules

A rule that begins in **bold** is proved, to the end of its paragraph, and must always hold. The files that prove it are in site/src/rules. For the rest, see [What is proved, and what is only tested](#what-is-proved-and-what-is-only-tested).

These words are used throughout:

- A *move* is one build, one purchase or one pulling down.
- A mill's *worth* is half of what it would cost to build. A miller's *fortune* is their cash and the worth of their mills.
- A site's *natural fall* is the tallest dam that backs no water onto the site above. A dam is *tall* if it's higher than that.
- A miller's *loss* is what their mills would lose by 1850, at the almanac's weather and prices, which everyone can read in advance. It's counted mill by mill, upstream and down, so a mill that would gain offsets no other.

### The river

- **No stretch of fall powers two wheels.** A wheel has the drop from its dam's crest to the highest water backed up from below, however far its own pond is drawn down. Its power is never more than that fall times the water through it. (fall.stet, earnings.stet, design.stet)
- **All water is stored or passed downstream, in whole units.** That holds at each dam in each two hours. What leaves one site reaches the next two hours later, and each day the sea gets all that the brooks brought. Only a mill uses water, in the working hours from 6 am to 6 pm, and it uses no more than its wheel can take. (pond.stet, river.stet)
- No dam is over 24 feet, or higher than the lake. An empty site can be flooded for nothing.

### Ponds

These rules go for every miller, and for a saved game of any age.

- **Only a mill that ponds holds water back.** Its pond holds up to the square of its fall, and is empty by evening. (pond.stet, river.stet)
- A pond fills as late in the night as it can, and keeps only what its wheel will lack over the next day. It takes nothing in by day.
- **In working hours, a wheel gets all that it can use from the river and its pond together.** If those can't turn it, the pond waits, provided that it could help later that day. That means a later two hours in which less arrives than the wheel can use, and in which that and the whole pond would turn it. (pond.stet, river.stet)
- A pond that can't help later doesn't wait. Whatever is left goes in the day's last two hours.

Say that a mill needs 12 units to turn and can use 20, and its pond holds 11 at dawn. If 0, 20, 17, 20, 20 and 20 units arrive, then 0, 20, 20, 20, 20 and 28 leave. If 0, 20, 20, 20, 20 and 20 arrive, the pond can't help, so 11, 20, 20, 20, 20 and 20 leave.

### Money

- **A move changes only its own site, and each purse by just what's due.** A builder pays the cost and the damages, and each neighbor gets what they were offered. A seller gets a mill's whole price, and pulling down your own mill fetches its worth. A refused move changes no mill and no purse. (game/moves.stet)
- **No move adds to its maker's present fortune, or takes from another's.** (game/moves.stet)
- **A mill's price is its worth and six years' earnings,** or those of the years that are left if they're fewer. For the mill that has most left to earn for its owner, the price is its worth and all its remaining earnings. Free switches and friends can change what you pay, as told below. (game/prices.stet)
- A fortune doesn't count future earnings, so a buyout can leave the seller poorer in 1850.
- A mill that wouldn't cover its upkeep earns nothing, so nobody goes into debt.

### Consent and damages

- **Four kinds of work need consent,** in any year and whoever builds. They are raising a standing dam, building a new one that's tall, any work that leaves a tall dam ponding, and any that stops a pond and leaves its dam tall. So you can't make a dam tall first and switch its sluice afterward. Other work owes nothing. (game/damages.stet)
- **A neighbor agrees to a higher dam only when the payment covers their loss.** The same goes for the other work that needs consent, and for any move that takes a neighbor's fall. The earnings are the ones that the years really pay, if nothing else changes. (game/moves.stet, game.stet, earnings.stet)
- **A build that's allowed, and that you can afford, goes ahead just when each neighbor's price is met.** That price is between their loss and half as much again. (game/moves.stet, game/damages.stet)
- Damages are reckoned from the river as it stands just before the building. Between rivals, and from you to them, fall that earns nothing is free.
- Neighbors hear your offers in the order that the bill lists them, so only the first to refuse turns you down.
- **A neighbor who turns you down is offended, and hears no more offers that year.** Until it ends, you can't pay them damages, or do work that needs consent and would cost them a dollar. Nobody else is offended, and you can still buy them out. (campaign.stet)

### Free moves

These moves owe no damages, and need no letter:

- A miller may build a new dam that isn't tall, with a pond.
- Behind a dam that isn't tall, they may switch ponding on or off, or change the wheel or works of a mill that ponds.
- They may lower a dam to its natural fall or less, whatever they do with its sluice. A tall dam that's open, and stays open, can be lowered to any height.
- They may pull a mill down. You're paid for that only if it's part of a rival's plan whose dam needs consent. A rival may pull down their own mill unasked, even one from a plan that you refused.

The rules protect a neighbor only one move at a time. A free move can still cost them earnings, by changing when the water reaches them, and the rivals' free moves can cost you in the same way. Made before or after a dam is raised, it can leave them poorer, and can cut the damages or a mill's price. That includes pulling down the mills in your own plan, which the damages on its bill don't cover.

### Sluices that you switch for free

- **Switching a sluice for free never lowers a mill's price that year, or what a neighbor will settle for.** Each price that you'd pay for a mill, and each neighbor's loss from your work, is reckoned twice: on the river as it stands, and with every sluice that you've switched for free this year put back. The larger figure counts, neighbor by neighbor. In both, the mill that you're drawing ends up as drawn. What rivals pay is reckoned only on the river as it stands. (game/sluices.stet, game/prices.stet, game/damages.stet)
- **A sluice stops being put back when the year ends, or after work on that mill that needs consent.** So it's fair play to starve a neighbor one year and buy them out the next. (game.stet, game/moves.stet)
- Building a new mill ponding, for free, counts as switching it from open. A sluice that you've switched back has nothing to put back, and a mill that you've pulled down stays down. If your plan pulls a mill down, its sluice is put back for the plan's purchases, but not for the damages.
- When the second figure is the larger, the page says so, and names every site that's put back.

Only free switches are put back, so other work can still cut a price at once. A free change to the dam or wheel of a mill that ponds can, and so can work that needs consent but hurts nobody. In 1832 of the first game, lowering Heron Bend a foot and raising it again ponding costs $55, and Pike then takes $4,647 for Middle Ford in place of $11,718.

### Your plans

A plan is a mill drawn at one site, and the mills above it that you've marked to be cleared.

- You can mark any mill that the drawn dam backs water onto, yours or a rival's. None is marked at first, and an unmarked one is owed damages. Beside each mark is what changing it would do to your fortune in 1850.
- A mark counts only while the dam reaches its mill, and follows that mill if it's sold or rebuilt. It lapses once the site is empty, even if a rival builds there again before your next turn.
- A plan at a rival's mill starts from its present design, and buys that mill too. You can still buy the mill by itself, which keeps the plan.
- A plan first buys each rival's mill that it needs, beginning with the one that has least left to earn on the river as it stands, or on a tie the one upstream. Then it pulls down the marked mills, from upstream. Then it builds, unless the design is unchanged. Each step is priced on the river that the ones before it leave.
- **A plan is carried out whole or not at all.** It leaves the river and every purse just as its steps would, made one at a time in that order. It clears no mill but a marked one that its dam backs water onto. It's refused just when a step would be, or it would pay someone who's offended. Then nothing changes, except that a neighbor who turned you down is offended. (campaign.stet, player_plan.stet)
- **If you pay what's asked, you get what the bill and the picture showed.** The river is the one that you drew, and your cash changes by the total. Your income and your fortune in 1850 are the bill's, if nothing else changes. You need the cash for the total, or for the purchases if that's more, since they're paid for before anything is pulled down. With that much, and a dam and wheel that are allowed, only an offended neighbor can stop the plan. (estimate.stet)
- You can try lower offers with less cash, so long as it covers the purchases, and the whole plan with each neighbor paid their bare loss.
- The bill is shown whether or not you can pay. If you can't pay what's asked, it gives the first year in which you could, and the gain then, or says that there's none. That's at that year's prices and asks, with your income saved and nothing else changing.
- Each site keeps its plan until you carry it out or discard it, and it's always priced on the river as it is now. Drawing your own mill back as it stands, with no marks, discards it too.

### Rivals and their letters

- **The rivals leave your mills and their fall alone until you agree.** After a year's end, or a letter that you refuse, you have the same mills, each with at least the fall that it had. Your cash has changed only by the year's income. (campaign.stet)
- So a rival must write and wait before buying a mill of yours, or taking any of its fall, even if it's idle or has power to spare. A letter about such fall may offer nothing. They must also write if their dam needs consent and you'd lose anything by their plan. You can always refuse, and the rival then does their next best thing.
- **A rival's plan whose dam needs consent pays the loss of the mills that you'd keep, and a quarter more, rounded down.** That loss runs from the river as it stands to the river as the whole plan leaves it. Once a rival begins a plan, none of its moves is refused. (rival_plan.stet, campaign.stet)
- If the building alone would take more from you, once the way is cleared, they offer on that instead. The price of any mill that you'd sell comes on top.
- **A letter hides no cost, and agreeing gives just the game that it showed.** It states the loss of the mills that you'd keep, plus all the earnings of any that you'd sell. You give up no more than that, and the worth of what you sell. It lists just the kept mills that would lose fall, with the feet that each has and would lose. (proposal.stet, campaign.stet)
- A letter also names each mill that would be pulled down. It gives the dam's new height, or if that stays the same, the other work. You're warned about giving up fall only if you'd lose fall or a mill.
- **A letter that leaves you all your mills leaves your fortune in 1850 no lower,** if nothing else changes, since it offers at least their loss and a quarter more. One that buys a mill can be a bad bargain. It offers the mill's price, and has to add the kept mills' loss and a quarter only if its work needs consent. This is checked whenever a letter is shown or answered. A letter is withdrawn just when it offers too little, or one of its moves would be refused. (proposal.stet)
- That can happen to a letter that's waiting in a game saved under older rules, if it pays anyone too little. Its plan isn't carried out.

### Friends

- **Only your answer to a letter makes a friend, or loses one.** Its writer is your friend at once if you agreed, and isn't if you refused. No other friendship changes. So you can have several friends, a second letter adds nothing, an offended friend is still one, and a letter that's withdrawn changes nothing. (campaign.stet)
- **Friendship never raises a price, and never takes off more than a fifth.** A friend takes a fifth off the price of each of their mills, off what they ask in damages, and off the least that they'd settle for. The fifth is of the figure that you'd otherwise face, with any free switches put back, and is rounded down to a whole dollar. But a friend never settles for less than their loss. Nor do they sell a mill for less than its worth, or you could buy it, pull it down and pocket the difference. (game/friends.stet)
- **Friendship changes only what you pay that friend, and never what a rival pays.** Every other price, ask, settlement, loss and building cost is the same. A rival is allowed the same moves, and each move pays the same sums to the same millers. (game/friends.stet)
- Each letter says what your answer would do to the friendship. Its offer and its figures are the same either way.
- A mill's terms, the bill, the marks, the first year in which you could pay, and the offers all use a friend's price. The terms say how much has been taken off the price, and the offers how much off what's asked. The least that a neighbor would settle for stays secret. The standings show your friends.

### Undo

- Undo takes back your moves in the current year, but not an offer of damages or anything before it. One Undo takes back all of a plan's steps, and a free switch goes back with its move. It never mends an offense or loses a friend.
- Drawing isn't a move, so it leaves Undo as it was, and Undo leaves your plans as they are. It doesn't bring back a plan that you carried out, or a mark that lapsed.
- A reload ends Undo, so the moves before it can't be taken back.

### Saving

- The game and your plans are saved in your browser. A reload keeps them, with your friends, your free switches and any offense.
- A new game has no plans and no friends. A save from before there were plans, friends or sluices to put back opens with none of them.
- A move, a drawing, an answer, Undo or the end of a year counts only if the tab is showing the newest saved game. Otherwise the tab catches up, and says so.
- A save that fails loses nothing that was already saved. The page says that it failed, and you can play on. Until the game is saved, its plans aren't either, so a reload gives the game as last saved, with the plans and marks that it had. Each move or drawing tries again.
- A tab whose last save failed keeps its own game, but doesn't save it over another tab's. If another tab saves plans meanwhile, they replace any that this one couldn't save.
- If your saved game can't be read, the page opens the first game and says so, until you play on or start a new one. Either replaces the save. Plans are saved apart from the game, so if only they can't be read, it opens without them.

### The page

- The note on your mill says what holds it back in the season shown. It advises larger works only if some can use more horsepower, and a higher dam only if the site allows one. It advises another wheel only if one that's been invented would give more power there over the day. It doesn't ask whether you can pay.
- If the bill doesn't fit the window, its total, last figures and button stay in view, and scrolling down shows the rest.
- The dialog for a new game opens with the focus on Cancel.
- A double click makes one move. In a run of quick clicks or taps on End or Undo, the first counts, and then each that comes half a second or more after the last that counted. Separate clicks and keys all count.

## What is proved, and what is only tested

The rules in bold are proved for every arrangement of mills, and for the rivals' moves as well as yours. The proofs cover site/src/rules, and not the page or saving. They don't rule out a crash, as from a sum too large for 64 bits.

Take every rule that isn't in bold as only tested. So are these things, which the proofs rest on or stop short of:

- The proofs take the figures for costs, worth, power and earnings as they're written. That includes how much water a mill needs and can use.
- Only tests show which plan a rival chooses, and that your friendships don't change it. They also show that the rivals' letters reach you, and that they never write one that has to be withdrawn.
- A bill's total is proved, but its separate lines, its use of a friend's ask and what it says that you lack are only tested. So are the parts of a price that a mill's terms show.
- Only tests show that a free switch doesn't make a plan's purchases cheaper by changing their order, and that the chronicle tells of each step.
- All that the page draws and says is only tested, including the first turn above. The tests also try an interrupted drag, a key that's pressed again in the dialog that it opened, and reduced motion. They try a plan by keyboard, on a phone and at 1366 by 800, and saving with Chromium's storage really full.

The check that a tab is showing the newest game is made on every press, and is only tested. But the compiler makes sure that nothing except New game can save without going through it.

## The code

    stet test           # runs the tests, a few of which need Chromium
    stet test --scripts # also checks the built site in Chromium, and needs Python 3
    stet prove          # proves the claims
    stet release        # writes the site to site/dist

The program is in site/src. Its folder rules/ has the game and its claims, with no page in it.

| In rules/ | What it has |
|-|-|
| valley, fall, pond, river | These have the land, each wheel's fall, and a day's water. |
| design, almanac, earnings, millers | These have what a mill costs and earns, and who can own one. |
| game, opening | These have the state of a game, and how it begins. |
| game/ | The game's parts are its moves, prices, damages, friends and sluices. Every price of a mill comes from `Game.quote`, in prices. |
| rehearsal | This tries moves on a copy of the game. |
| player_plan, kept_plans, estimate | These have your plan's steps, the plans that you're keeping, and the figures for a bill. |
| rival_plan, proposal | These choose a rival's moves, and work out the figures for a letter. |
| campaign | This adds the rivals' turns, their letters and their offense to a game. It's what is saved. |
| chronicle, survey, words | These have the news, the note on your mill, and phrases that the page shares. |

Beside rules/, five files hold the page's state. session.stet makes your moves, saving.stet keeps the game and plans in the browser, and history.stet has the steps for Undo. desk.stet has what you're looking at and drawing, and daylight.stet the hour and season shown. app.stet lays out the page, picture/ draws the valley, and panels/ has the rest.

A file's tests are beside it, and the two files named helpers.tests have what they share. old_save/ has an earlier page's save, which has to go on opening. The scripts in test/, at the project's top, check what only a real Chromium shows. A spec function or a slow model, such as `price_at` or `by_hand`, may look like a copy of the code that it checks. Keep the two apart, so that one slip can't change both.

The page uses Stet's look, icons, dialog, toasts, tabs, data_table and undo. It leaves out three parts that might seem to fit:

- It doesn't use zoomable, since a drag in the picture raises a dam. On a narrow screen the valley scrolls sideways.
- It doesn't use tooltips, since each choice has its figures on its card, where a finger can find them too.
- It doesn't use shortcuts, since a year takes only a few presses, and a stray key shouldn't end one.
