import widgets/dialog
import ../rules/almanac { final_year }

pub view Help(on.close) {
  <dialog.Dialog aria-label="How to play" on.close={on.close()}>
    <div class="stack">
      <h2 tabindex="-1" autofocus style.outline="none">"How to play"</h2>
      <p>
        "Pick a site, build what you can afford, and end the year. The largest fortune in {final_year} wins. "
        "That's your cash, and half of what your mills would cost to build."
      </p>
      <p>
        <b>"Power is water times fall. "</b>
        "Raise your dam past the site above, and each foot that you gain is a foot that its wheel loses. "
        "The staff on the right shows who has each of the river's sixty feet."
      </p>
      <p>
        <b>"A higher dam needs consent. "</b>
        "That's any standing dam that's raised, or a new one that's taller than its site's natural fall. "
        "Everyone that it hurts, upstream or down, must be paid at least what they'd lose by {final_year}. "
        "That's counted mill by mill, so one that would gain offsets no other. "
        "An empty site can be flooded for nothing, so be quick."
      </p>
      <p>
        <b>"Rivals must ask you too. "</b>
        "For such a dam, they offer at least what their whole plan takes from the mills that you'd keep, and a quarter more. "
        "The price of any mill that you'd sell comes on top. "
        "They ask before taking any of your fall, even if it earns you nothing, and the letter says how many feet."
      </p>
      <p>
        <b>"One good turn deserves another. "</b>
        "Agree to a rival's letter, and they're your friend until you refuse one of theirs. "
        "A friend takes a fifth off the price of their mills, off what they ask in damages, and off the least that they'd settle for. "
        "But they never sell a mill for less than its land and buildings are worth, or settle for less than their loss. "
        "The standings show who your friends are."
      </p>
      <p>
        <b>"Ponds save the night's water. "</b>
        "Mills work from six to six, and water takes two hours to reach the next site. "
        "So your pond can leave the mill below dry at dawn. "
        "You only owe them for it if your dam is taller than its natural fall, or if you're raising a standing dam. "
        "Stopping a pond needs consent too, whoever does it, if it leaves the dam taller than its natural fall. "
        "Lowering a dam to that or less is always free. "
        "A pond that can't turn its wheel yet waits, if it could help later that day, and every pond is empty by evening."
      </p>
      <p>
        <b>"A free switch saves you nothing this year. "</b>
        "A mill's price and each neighbor's loss are reckoned twice: on the river as it stands, and with every sluice that you've switched for free this year put back. "
        "The larger figure counts, and a new mill that ponds for free counts as switched from open. "
        "Next year, the river is taken as it stands."
      </p>
      <p>
        <b>"Grain is steady, and cloth pays more. "</b>
        "But looms stand still without enough power, and the almanac warns of a panic."
      </p>
      <p>
        <b>"Giants need room. "</b>
        "Draw a tall dam, at your own site or a rival's mill, and mark the mills above it that you'd clear away. "
        "The plan buys the mills that it needs, starting with the one that has least left to earn, then pulls down those that you've marked, and builds. "
        "One press does it all, or none of it if a neighbor refuses. "
        "One Undo takes it all back, unless you offered damages."
      </p>
      <p>
        <b>"A plan can wait. "</b>
        "Each site keeps its plan until you carry it out or discard it, priced on the river as it is now. "
        "You need the cash for all its purchases before anything is pulled down. "
        "If you can't pay what's asked, the bill gives the first year in which you could."
      </p>
      <button class="primary" on.click={on.close()}>"Back to the river"</button>
    </div>
  </dialog.Dialog>
}
