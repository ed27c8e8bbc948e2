// A pantry, as it's listed for one week.
import ./names { Name }
import ./shares { Weight }

// `need` is in millionths, and `fridge_space` in cases.
pub data Pantry { name: Name, need: Weight, fridge_space: Size }

pub spec fn are_listed_once(pantries: [Pantry]) -> Bool {
  every i, pantry in pantries {
    every j, other in pantries { i == j or pantry.name.key != other.name.key }
  }
}
