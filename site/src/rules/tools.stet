// What income can buy: finer sieves, and the trade that brings better stone.
import json { Json }
import ./batch { Sieve }
import ./stones { Source }

pub table Tool | title: Str           | price: Size {
  horsehair    | "Horsehair sieve"    | 50
  linen        | "Linen sieve"        | 180
  silk         | "Silk sieve"         | 420
  galley       | "Letter to Venice"   | 110
  caravan      | "Share in a caravan" | 380
}

pub Tool is Json

pub table needed_for(tool: Tool) -> Tool? {
  :linen                => :horsehair
  :silk                 => :linen
  :caravan              => :galley
  :horsehair or :galley => none
}

// The order that tools are sold in. It's stated apart from the table above, which it checks.
pub spec fn comes_in_turn(tool: Tool, owned: [Tool]) -> Bool {
  (tool != :linen or owned.has(:horsehair))
    and (tool != :silk or owned.has(:linen))
    and (tool != :caravan or owned.has(:galley))
}

pub fn best_sieve(owned: [Tool]) -> Sieve {
  // It's a sieve that has been paid for, and none that's owned is finer.
  spec sieves = [(Tool.horsehair, Sieve.horsehair), (:linen, :linen), (:silk, :silk)]
  claim result == :fingers or sieves.any(((tool, sieve)) => owned.has(tool) and sieve == result)
  claim sieves.all(((tool, sieve)) => not owned.has(tool) or sieve.catches <= result.catches)

  if owned.has(:silk) { return :silk }
  if owned.has(:linen) { return :linen }
  if owned.has(:horsehair) { :horsehair } else { :fingers }
}

// There's always a free offcut, so an empty purse never ends the game.
pub fn stall_sources(owned: [Tool]) -> List<Source> {
  if owned.has(:caravan) { return [:badakhshan, :badakhshan, :venice, :offcut] }
  if owned.has(:galley) { return [:venice, :venice, :pedlar, :offcut] }
  [:pedlar, :pedlar, :pedlar, :offcut]
}
