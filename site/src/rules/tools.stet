// What income can buy: finer sieves, and the trade that brings better stone.
import json { Json }
import ./batch { Sieve }
import ./stones { Source }

pub table Tool | title: Str           | price: Size {
  horsehair    | "Horsehair sieve"    | 50
  linen        | "Linen sieve"        | 180
  silk         | "Silk sieve"         | 420
  galley       | "Letter to Venice"   | 110
  caravan      | "Share in a caravan" | 380
}

pub Tool is Json

pub table needed_for(tool: Tool) -> Tool? {
  :linen                => :horsehair
  :silk                 => :linen
  :caravan              => :galley
  :horsehair or :galley => none
}

pub fn best_sieve(owned: [Tool]) -> Sieve {
  if owned.has(:silk) { return :silk }
  if owned.has(:linen) { return :linen }
  if owned.has(:horsehair) { :horsehair } else { :fingers }
}

// There's always a free offcut, so an empty purse never ends the game.
pub fn stall_sources(owned: [Tool]) -> List<Source> {
  if owned.has(:caravan) { return [:badakhshan, :badakhshan, :venice, :offcut] }
  if owned.has(:galley) { return [:venice, :venice, :pedlar, :offcut] }
  [:pedlar, :pedlar, :pedlar, :offcut]
}
