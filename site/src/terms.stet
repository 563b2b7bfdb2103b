// The settings of the sowing plan.

pub const least_price = 50
pub const most_price = 500
pub const most_seed_cost = 300
pub const highest_limit = 3

// The most new wheats that a family will buy.
pub type WheatLimit = Int where 1 <= it <= highest_limit

// Euros a tonne.
pub type GrainPrice = Int where least_price <= it <= most_price

// What new seed costs beyond the family's own, in euros a hectare.
pub type SeedCost = Int where 0 <= it <= most_seed_cost

pub data Terms {
  limit: WheatLimit = 2,
  grain_price: GrainPrice = 200,
  seed_cost: SeedCost = 40,
  only_proven: Bool = false,
}
