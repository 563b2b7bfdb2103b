// The settings of the sowing plan.
import unicode

pub const least_price = 50
pub const most_price = 500
pub const most_seed_cost = 300
pub const highest_limit = 3

// The most new wheats that a family will buy.
pub type WheatLimit = Int where 1 <= it <= highest_limit

// Euros a tonne.
pub type GrainPrice = Int where least_price <= it <= most_price

// What new seed costs beyond the family's own, in euros a hectare.
pub type SeedCost = Int where 0 <= it <= most_seed_cost

pub data Terms {
  limit: WheatLimit = 2,
  grain_price: GrainPrice = 200,
  seed_cost: SeedCost = 40,
  only_proven: Bool = false,
}

pub fn read_grain_price(typed: Str) -> GrainPrice? {
  GrainPrice.of(try unicode.trim(typed).to_int())
}

pub fn read_seed_cost(typed: Str) -> SeedCost? { SeedCost.of(try unicode.trim(typed).to_int()) }

expect read_grain_price("50") == 50 and read_grain_price(" 500 ") == 500
expect read_seed_cost("0") == 0 and read_seed_cost("300") == 300
