# Six Feet of Fall

A game of dams, ponds and waterwheels, drawn in HTML and SVG. A river drops sixty feet from a lake to the sea, and five millers want it. You start in 1830 with one gristmill, and the largest fortune in 1850 wins.

Pick a site in the valley. Drag its dam up, choose a wheel and works, and decide whether to pond the night's water. Mark any mills above that you'd clear away. The picture and the bill show what the whole plan would do before you spend anything. Then carry it out, haggling with the neighbors that you'd hurt, or save up for it, and end the year. Agree to a rival's letter, and they'll charge you less as a friend. The game and your plans are saved in your browser.

    stet run --watch    # serves the page, and needs Node 22.15 or later
    stet test           # runs the tests, a few of which need Chromium
    stet test --scripts # also checks the built site in Chromium, and needs Python 3
    stet prove          # proves the claims
    stet release        # writes the site to site/dist

It's written in Stet, whose pages are experimental. It has only been tried in Chromium.

## The rules that it keeps

These are proved for every arrangement of mills, and for the rivals' moves as well as yours. The proofs cover the rules in site/src/rules, and not the page or saving. They don't rule out a crash, as from a sum too large for 64 bits.

A move is one build, one purchase or one pulling down. A miller's *loss* is what their mills would lose by 1850, with nothing set against it for a mill that gains. A mill's *worth* is half of what it would cost to build. A site's *natural fall* is the tallest dam that backs no water onto the site above.

**The river**

- **No stretch of fall powers two wheels.** A wheel has the drop from its dam's crest to the highest water backed up from below, and no foot of that is another wheel's. Its power is never more than that fall times the water through it. (fall.stet, earnings.stet, design.stet)
- **All water is stored or passed downstream, in whole units.** That holds at each dam in each two hours, and every pond is empty by evening. What leaves one site reaches the next two hours later, and each day the sea gets all that the brooks brought. Only a mill that ponds holds any back, up to the square of its fall. Only a mill uses any, in working hours, and no more than its wheel can take. (pond.stet, river.stet)
- **A pond never spills water past a standing wheel while that water could help to turn it later that day.** And in working hours, a wheel always gets all that it can use from the river and its pond together. (pond.stet, river.stet)

**Money and consent**

- **A neighbor agrees to a higher dam only when the payment covers the earnings that it would take away.** The same goes for the other work that [needs consent](#consent-and-damages), and for any move that takes a neighbor's fall. The earnings are the ones that the years really pay, if nothing else changes. (game.stet, earnings.stet)
- **A build that's allowed, and that you can afford, goes ahead just when each neighbor's price is met.** That price is between their loss and half as much again. Work that needs no consent owes nothing. (game.stet)
- **A neighbor who turns you down hears no more offers that year.** Until it ends, you can't pay them damages, or do work that needs consent and would cost them a dollar. Nobody else is offended, and you can still buy them out. (campaign.stet)
- **Switching a sluice for free never lowers a mill's price that year, or what a neighbor will settle for.** You pay at least what you would on the same river with [those sluices put back](#sluices-that-you-switch-for-free). A sluice stops being put back when the year ends, or after work on that mill that needs consent. What rivals pay is reckoned on the river as it stands. (game.stet)
- **A move changes only its own site, and each purse by just what's due.** A builder pays the cost and the damages, and each neighbor gets what they were offered. A seller gets a mill's whole price, and pulling down your own mill fetches its worth. A refused move changes no mill and no purse. (game.stet)
- **No move adds to its maker's present fortune, or takes from another's.** That's cash and the worth of mills. Future earnings aren't in it, so a buyout can still leave the seller poorer in 1850. (game.stet)

These protect a neighbor one move at a time. A [free move](#consent-and-damages) before or after a dam is raised can still leave them poorer, and can cut the damages or a mill's price. That includes pulling down the mills in your own plan, which the damages on its bill don't cover. REVIEWS.md has examples, with figures from before ponds could wait.

**Rivals and their letters**

- **The rivals leave your mills and their fall alone until you agree.** After a year's end, or a letter that you refuse, you have the same mills, each with at least the fall that it had. Your cash has changed only by the year's income. Their free moves can still cut your earnings, by changing when the water reaches you. (campaign.stet)
- **A rival's plan whose dam needs consent pays the loss of the mills that you'd keep, and a quarter more.** That's their loss from the whole plan. Once a rival begins a plan, none of its moves is refused. (planner.stet, campaign.stet)
- **A letter hides no cost, and agreeing gives just the game that it showed.** It states the loss of the mills that you'd keep, plus all the earnings of any that you'd sell. You give up no more than that, and the worth of what you sell. It lists just the kept mills that would lose fall, with the right feet for each. (proposal.stet, campaign.stet)
- **A letter that leaves you all your mills leaves your fortune in 1850 no lower,** if nothing else changes. It offers at least their loss and a quarter more. One that buys a mill can be a bad bargain. It offers the mill's price, which can be less than the mill would earn you, and has to add the kept mills' loss and a quarter only if its work needs consent. This is checked whenever a letter is shown or answered. A letter is withdrawn just when it offers too little, or one of its moves would be refused. (proposal.stet)

**Your plans**

- **Your plan is carried out whole or not at all.** It leaves the river and every purse just as its steps would, made one at a time [in their order](#plans). It clears only marked mills that its dam backs water onto. It's refused just when a step would be, or it would pay someone who's offended. Then nothing changes, except that a neighbor who turned you down is offended. (campaign.stet, site_plan.stet)
- **If you pay what's asked, you get what the bill and the picture showed.** The river is the one that you drew, and your cash changes by the total. Your income and your fortune in 1850 are the bill's, if nothing else changes. You need the cash for the total, or for the purchases if that's more. With that much, and a dam and wheel that are allowed, only an offended neighbor can stop the plan. (estimate.stet)

**Friends**

- **Friendship never raises a price, and never takes off more than a fifth.** A friend takes a fifth, rounded down, off a mill's price, off what they ask, and off the least that they'd settle for. But a price stops at the mill's worth, and a settlement at their loss. That the bill uses a friend's ask is only tested. (game.stet)
- **It changes only what you pay that friend, and never what a rival pays.** Every other price, ask, settlement, loss and building cost is the same. A rival is allowed the same moves, and each move pays the same sums to the same millers. (game.stet)
- **Only your answer to a letter makes a friend, or loses one.** Its writer is your friend if you agreed, and isn't if you refused. No other friendship changes. (campaign.stet)

**Only tested**

- The figures for costs, worth, power and earnings, which the proofs take as they're written. That includes how much water a mill needs and can use. When a pond fills, how much it keeps, and when it lets go of water that its wheel can't use.
- Which plan a rival chooses, and that your friendships change neither that nor a letter's figures. That their letters reach you, and that they never write one that has to be withdrawn.
- A bill's separate lines, the figure beside each mark, what you lack, and the first year in which you could pay. That a free switch doesn't make a plan's purchases cheaper by changing their order.
- That every mill that a dam backs water onto can be marked and cleared, that an unchanged design isn't built, and that the chronicle tells of each step.
- That plans are kept, discarded and dropped as they should be, and that marks lapse.
- Saving, Undo and play in two tabs. That a save that fails loses nothing, which is tried with Chromium's storage really full. That neither a reload nor Undo mends an offense or loses a friend, and that a new game and an old save have no friends. That a reload keeps your free switches, and Undo takes them back.
- All that the page draws and says, including its advice on your mill, and its notes on sluices, lost fall, friends and an unreadable save.
- An interrupted drag, a double click, a run of clicks, a key that's pressed again in the dialog that it opened, reduced motion, and that a plan works by keyboard, on a phone and at 1366 by 800.

One rule is checked on every press: a move, a drawing, an answer, Undo or the end of a year counts only if the tab is showing the newest saved game. Otherwise the tab catches up, and says so. A tab whose last save failed plays on with its own game, but doesn't save it over another tab's. The check itself is only tested, but the compiler makes sure that nothing except New game can save without going through it.

## Ponds

These rules go for every miller, and in a saved game of any age. Working hours are from 6 am to 6 pm, and water is counted in each two hours.

- A pond fills as late in the night as it can. It keeps what its wheel will lack over the next day, up to the square of its fall. It takes nothing in by day.
- In working hours, it makes up what the wheel lacks, as far as it can.
- But when the arriving water and the whole pond together can't turn the wheel, the pond waits, provided that it could help later that day. That means a later two hours in which less arrives than the wheel can use, and in which that and the whole pond would turn it.
- Whatever is left goes in the day's last two hours.

Say that a mill needs 12 units to turn and can use 20, and its pond holds 11 at dawn. If 0, 20, 17, 20, 20 and 20 arrive, there leave 0, 20, 20, 20, 20 and 28. If 0, 20, 20, 20, 20 and 20 arrive, the pond can't help, and there leave 11, 20, 20, 20, 20 and 20.

## Plans

A plan is a mill drawn at one site, and the mills above it that you've marked to be cleared. Three rules must always hold. It's carried out whole or not at all. It leaves the river and every purse just as its steps would, made one at a time. If you pay what's asked, you get just what the bill and the picture showed.

- You can mark any mill that the drawn dam backs water onto, yours or a rival's. None is marked at first, and an unmarked one is owed damages. A mark counts only while the dam reaches its mill. Beside it is what changing it would do to your fortune in 1850.
- A plan at a rival's mill starts from its present design, and buys that mill too. You can still buy it by itself, which keeps the plan.
- First it buys each rival's mill that it needs, beginning with the one that has least left to earn on the river as it stands, or on a tie the one upstream. Then it pulls down the marked mills, from upstream. Then it builds, unless the design is unchanged. Each step is priced on the river that the ones before it leave.
- The bill is shown whether or not you can pay. You need the cash for all the purchases before anything is pulled down, and for the whole plan with each neighbor paid their bare loss.
- If the bill doesn't fit the window, its total, last figures and button stay in view, and scrolling down shows the rest.
- If you can't pay what's asked, the bill gives the first year in which you could, and the gain then, or says that there's none. That's at that year's prices and asks, with your income saved and nothing else changing.
- A neighbor who refuses your offer is offended, and nothing is bought, pulled down or built. Neighbors hear your offers in turn, in the order that the bill lists them, so only the first to refuse is offended.
- One Undo takes back all of a plan's steps, unless you offered damages. Drawing isn't a move, so it leaves Undo as it was, and Undo leaves your plans as they are. It doesn't bring back one that you carried out, or a mark that lapsed.
- Each site keeps its plan until you carry it out or discard it, and it's always priced on the river as it is now. Drawing your own mill back as it stands, with no marks, discards it too. A new game drops them all, and an old save has none. Plans are saved apart from the game, so if they can't be read, it opens without them.
- A mark follows its mill if that's sold or rebuilt. It lapses once the site is empty, even if a rival builds there again before your next turn.

## Friends

Two rules must always hold. Friendship never raises a price, and never takes off more than a fifth. It changes only what you pay that friend, and never what a rival pays.

- Agreeing to a rival's letter makes them your friend at once. You can have several, and a second letter adds nothing. They stay your friend until you refuse a letter of theirs. Nothing else ends it, so an offended friend is still one, and a letter that's withdrawn changes nothing.
- Each letter says what your answer would do to the friendship. Its offer and its figures are the same either way.
- A friend takes a fifth off the price of each of their mills, off what they ask in damages, and off the least that they'd settle for. The fifth is of the figure that you'd otherwise face, with any free switches put back, and is rounded down to a whole dollar.
- Two older rules can make it less than a fifth. A friend never settles for less than their loss, since a neighbor agrees to a dam only when the payment covers it. And a friend never sells a mill for less than its worth, or you could buy it, pull it down and pocket the difference.
- A mill's terms, the bill, the marks, the first year in which you could pay, and the offers all use a friend's price. The terms say how much has been taken off the price, and the offers how much off what's asked. The least that they'd settle for stays secret.
- The standings show your friends. A reload and Undo keep them. A new game has none, and nor does an old save.

## Consent and damages

- Four kinds of work need consent, in any year and whoever builds: raising a standing dam, building a new one taller than its site's natural fall, any work that leaves such a tall dam ponding, and any that stops a pond and leaves its dam tall. So you can't make it tall first and switch the sluice afterward.
- A neighbor's loss is all that their mills would lose up to 1850, at the almanac's weather and prices, which everyone can read in advance. It's counted mill by mill, upstream and down, whoever builds. A mill that would gain counts as nothing, and offsets no other.
- Damages that one rival pays another are reckoned from the river as it stands just before the building. So are those that you pay, unless putting back your free switches makes them larger.
- A rival's plan that needs consent for its dam is put to you whole. Your loss runs from the river as it stands to the river as the whole plan leaves it, over the mills that you'd keep. If you'd lose anything, the rival must write and wait, and offers that and a quarter more, rounded down. If the building alone would take more, once the way is cleared, they offer on that instead. The price of any mill that you'd sell comes on top.
- A rival must also write before taking any fall from a mill of yours, even one that's idle or has power to spare. That letter may offer nothing. Between rivals, and from you to them, fall that earns nothing is free.
- The letter gives your loss, with the earnings of any mill that you'd sell, and names each mill that would be pulled down. It gives the dam's new height, or if that stays the same, the other work. If you refuse, the rival does their next best thing.
- It also names each mill that you'd keep and that would lose fall, with the feet that it has and would lose. You're warned about giving up fall only if you'd lose fall or a mill.
- A letter that's waiting in a game saved under older rules is withdrawn if it pays anyone too little, and its plan isn't carried out.

These moves are free of damages, and need no letter. They can still cost a neighbor earnings, by changing when the water reaches them:

- Building a new dam of no more than its site's natural fall, with a pond.
- Switching ponding on or off behind a dam of no more than the natural fall, or changing the wheel or works of a mill that ponds there.
- Lowering a dam to its natural fall or less, whatever is done with its sluice. A tall dam that's open, and stays open, can be lowered to any height.
- Pulling a mill down. You're paid for that only if it's part of a rival's plan whose dam needs consent. A rival may pull down their own mill unasked, even one from a plan that you refused.

## Sluices that you switch for free

Each price that you'd pay for a mill, and each neighbor's loss from your work, is reckoned twice: on the river as it stands, and with every sluice that you've switched for free this year put back. The larger figure counts, neighbor by neighbor. In both, the mill that you're drawing ends up as drawn.

- Building a new mill ponding, for free, counts as switching it from open. A sluice that you've switched back has nothing to put back.
- Work that needs consent settles its own site's sluice, which is then no longer put back. A mill that you've pulled down stays down.
- When the second figure is the larger, the page says so, and names every site that's put back. If your plan pulls a mill down, its sluice is put back for the plan's purchases, but not for the damages.
- A reload keeps all this, and Undo takes it back with the move. A game that was saved before this rule opens with nothing to put back.
- It doesn't touch what rivals pay, and it lasts only until the year ends. Starving a neighbor one year and buying them out the next is fair play.
- Only free switches are put back, so other work can still cut a price at once. A free change to the dam or wheel of a mill that ponds can, and so can work that needs consent but hurts nobody. In 1832 of the first game, lowering Heron Bend a foot and raising it again ponding costs $55, and Pike then takes $4,647 for Middle Ford in place of $11,718.

## Where the brief was silent

- An empty site can be flooded for nothing. No dam is over 24 feet, or higher than the lake.
- Fall is measured from the crest, however far the pond is drawn down.
- A rival sells a lesser mill for its worth and six years' earnings, and their best for its worth and all its remaining earnings, less what a friend takes off. So a buyout, unlike a higher dam, can leave the seller poorer in the end. You can always refuse one.
- A mill that wouldn't cover its upkeep earns nothing, so nobody goes into debt.
- Undo takes back your moves in the current year, but not an offer of damages or anything before it. A reload ends Undo, so the moves before it can't be taken back.
- The note on your mill says what holds it back in the season shown. It advises larger works only if some can use more horsepower, a higher dam only if the site allows one, and another wheel only if one that's been invented would give more power there over the day. It doesn't ask whether you can pay.
- If your saved game can't be read, the page opens the first game and says so, until you play on or start a new one. Either replaces the save.
- A save that fails loses nothing that was already saved. The page says that it failed, and you can play on. Until the game is saved, its plans aren't either, so a reload gives the game as last saved, with the plans and marks that it had. Each move or drawing tries again. If another tab saves plans meanwhile, they replace any that this one couldn't save.
- The dialog for a new game opens with the focus on Cancel.
- A double click makes one move. In a run of quick clicks or taps on End or Undo, the first counts, and then each that comes half a second or more after the last that counted. Separate clicks and keys all count.

## The code

In site/src, rules/ has the game and its claims, with no page in it. There, site_plan.stet has your plans, and planner.stet the rivals'. session.stet, desk.stet and daylight.stet hold the state. picture/ draws the valley, and panels/ has the rest of the page. The scripts in test/ check what only a real Chromium shows.

It uses Stet's look, icons, dialog, toasts, tabs, data_table and undo. It leaves out these parts:

- zoomable, since a drag in the picture raises a dam. On a narrow screen the valley scrolls sideways.
- tooltips, since each choice has its figures on its card, where a finger can find them too.
- shortcuts, since a year takes only a few presses, and a stray key shouldn't end one.
