// Which work needs a neighbor's consent, what they'd lose by it, and what they want for that.
part of game

// A new dam may take its site's natural fall for free. Starting, keeping or stopping a pond behind
// a taller dam counts even if it isn't being raised. Otherwise a miller could build it with the
// sluice whichever way costs the neighbors less, and then switch it.
pub fn Game.needs_consent(self, site: Site, design: Design) -> Bool {
  spec is_tall = design.dam > natural_fall(site)
  claim result == match @river[site] {
    some(standing) => design.dam > standing.design.dam
      or (is_tall and (design.ponds_at_night or standing.design.ponds_at_night))
    none => is_tall
  }

  design.dam > (@river[site]?.design.dam else natural_fall(site))
    or (design.dam > natural_fall(site) and (design.ponds_at_night or is_ponding(@river[site])))
}

// All that's left to earn at the mills that are a miller's now, and aren't on `altered`.
pub spec fn Game.forgone(self, miller: Miller, altered: River) -> Int {
  made = outputs(@river)
  all_sites.sum(site => earnings.given_up(made[site], altered[site], miller, @years_left()))
}

// What a miller's losing mills would lose by the end, of those that are still theirs on `altered`.
pub fn Game.loss_to(self, miller: Miller, altered: River) -> Dollars {
  claim if every site in 0..site_count {
    @river[site]?.owner != miller or altered[site]?.owner == miller
  } {
    result + income_over(outputs(altered), miller, @years_left()) >= @prospects(miller)
  }

  claim result + @forgone(miller, altered) + income_over(outputs(altered), miller, @years_left())
    >= @prospects(miller)

  (before, after) = (outputs(@river), outputs(altered))
  prove every site in 0..site_count { after[site]?.mill == altered[site] }
  prove @forgone(miller, altered) == all_sites.sum(
    site => earnings.given_up(before[site], after[site]?.mill, miller, @years_left())
  )
  loss_over(before, after, miller, @years_left())
}

// The earnings that a mill would take from each neighbor, upstream or down, over the rest of the
// game, on the river as it stands.
pub fn Game.losses(self, site: Site, mill: Mill) -> Amounts {
  claim every neighbor: Miller {
    lost = @loss_to(neighbor, with_mill(@river, site, mill))
    result[Int(neighbor)] == (if neighbor == mill.owner { 0 } else { lost })
  }

  claim every loss in result { loss <= earnings.most_loss }

  before = outputs(@river)
  after = outputs(with_mill(@river, site, mill))
  Miller.all.map(neighbor => {
    if neighbor == mill.owner { 0 } else { loss_over(before, after, neighbor, @years_left()) }
  })
}

// A neighbor's loss from a mill, which is reckoned twice if the player builds it.
spec fn Game.reckoned_loss(self, neighbor: Miller, site: Site, mill: Mill) -> Int {
  as_it_stands = @loss_to(neighbor, with_mill(@river, site, mill))
  if mill.owner != :you { return as_it_stands }
  max(as_it_stands, @unswitched().loss_to(neighbor, with_mill(@unswitched().river, site, mill)))
}

// The loss that each neighbor has to be paid for. Work that needs no consent has no damages.
pub fn Game.damages(self, site: Site, mill: Mill) -> Amounts {
  claim every neighbor: Miller {
    is_owed = neighbor != mill.owner and @needs_consent(site, mill.design)
    result[Int(neighbor)] == (if is_owed { @reckoned_loss(neighbor, site, mill) } else { 0 })
  }

  // That's never less than they'd lose on balance.
  spec altered = outputs(with_mill(@river, site, mill))
  claim every neighbor: Miller {
    if @needs_consent(site, mill.design)
        and neighbor != mill.owner
        and @river[site]?.owner != neighbor {
      result[Int(neighbor)] + income_over(altered, neighbor, @years_left()) >= @prospects(neighbor)
    }
  }

  // Behind a tall dam that ponds or did, every loss is owed, however little else the work changes.
  claim if (is_ponding(mill) or is_ponding(@river[site])) and mill.design.dam > natural_fall(site) {
    every neighbor: Miller {
      neighbor == mill.owner or result[Int(neighbor)] == @reckoned_loss(neighbor, site, mill)
    }
  }

  // Within the natural fall, nobody is owed for anything but the raising of a standing dam.
  spec is_raised = @river[site] is some(standing) and standing.design.dam < mill.design.dam
  claim if mill.design.dam <= natural_fall(site) and not is_raised {
    every loss in result { loss == 0 }
  }

  // No price that's put on a loss can overflow.
  claim every loss in result { loss <= earnings.most_loss }

  if not @needs_consent(site, mill.design) { return millers.no_payments }
  as_it_stands = @losses(site, mill)
  if mill.owner != :you { return as_it_stands }
  put_back = @unswitched().losses(site, mill)
  Miller.all.map(neighbor => max(as_it_stands[Int(neighbor)], put_back[Int(neighbor)]))
}

// What a neighbor asks for a loss, before a friend takes anything off.
pub fn full_ask(loss: Dollars) -> Dollars { loss + loss / 2 }

// What a neighbor asks of a builder for a loss. They always accept this, and may settle for less.
pub fn Game.asking_price(self, builder: Miller, neighbor: Miller, loss: Dollars) -> Dollars {
  @after_favor(builder, neighbor, full_ask(loss), loss)
}

// What each neighbor asks of the player for their loss.
pub fn Game.asks(self, losses: Amounts) -> Amounts {
  Miller.all.map(neighbor => @asking_price(:you, neighbor, losses[Int(neighbor)]))
}

// The least that a neighbor will accept for a loss this year, which the page keeps secret. Even a
// friend wants the whole loss.
pub fn Game.settling_price(self, builder: Miller, neighbor: Miller, loss: Dollars) -> Dollars {
  claim loss <= result <= @asking_price(builder, neighbor, loss) <= loss + loss / 2
  claim if neighbor == :you { result == loss + loss / 4 }

  // A mood is hashed from the game, the year and the neighbor, so a reload or Undo can't draw it
  // again. This is Knuth's multiplicative hash. Its factor is a prime near 2^32 over the golden
  // ratio, which scatters consecutive numbers, and the high bits are the best mixed.
  mood = ((@seed +% u32(@turn * miller_count + Int(neighbor))) *% 2_654_435_761) >> 16
  margin = neighbor.least_margin + mood % (neighbor.most_margin - neighbor.least_margin + 1)
  @after_favor(builder, neighbor, loss + loss * margin / 100, loss)
}
