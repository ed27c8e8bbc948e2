// Sends the cases that a donor reserved for one pantry.
import ./ledger { Name, Storage }
import ./week { Pantry }

// `line` is where the gift first appears in the cases.
pub data Gift { item: Name, storage: Storage, cases: Size, pantry: Name, line: Int }

// `to` is the pantry's position in this week's list.
pub data Delivery { gift: Gift, to: Int, sent: Int, unplaced: Int }

// How many reserved chilled cases pantry j is sent.
pub spec fn chilled_to(deliveries: [Delivery], j: Int) -> Int {
  deliveries.sum(delivery => {
    if delivery.to == j and delivery.gift.storage is :chilled { delivery.sent } else { 0 }
  })
}

// Returns what becomes of each gift, and the refrigerator space that each pantry then has left.
// Chilled gifts take the space in their order, and what doesn't fit is unplaced.
pub fn deliver(gifts: [Gift], pantries: [Pantry]) -> (List<Delivery>, List<Size>) {
  var positions = Map<Text, Int>()
  for j, pantry in pantries {
    if pantry.need > 0 { positions[pantry.name.key] = j }
  }

  var deliveries = List<Delivery>()
  var space_left: List<Size> = pantries.map(pantry => pantry.fridge_space)
  for gift in gifts {
    to = positions.get(gift.pantry.key) else panic("each gift is for a pantry that has a need")
    var sent = gift.cases
    if gift.storage is :chilled {
      sent = min(sent, space_left[to])
      space_left[to] -= sent
    }

    deliveries.push(Delivery { gift, to, sent, unplaced: gift.cases - sent })
  }

  (deliveries, space_left)
}
