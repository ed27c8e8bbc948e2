// Sends the cases that a donor reserved for one pantry.
import ./ledger { Storage }
import ./names { Name }
import ./pantry { Pantry }

// `line` is where the gift first appears in the cases.
pub data Gift { item: Name, storage: Storage, cases: Size, pantry: Name, line: Int }

// `to` is the pantry's position in this week's list.
pub data Delivery { gift: Gift, to: Int, sent: Int, unplaced: Int }

// How many reserved chilled cases pantry j is sent.
pub spec fn chilled_to(deliveries: [Delivery], j: Int) -> Int {
  deliveries.sum(delivery => {
    if delivery.to == j and delivery.gift.storage is :chilled { delivery.sent } else { 0 }
  })
}

// The pantry that the gift names, which has a need, is sent each case that isn't unplaced.
pub spec fn is_delivery_of(delivery: Delivery, gift: Gift, pantries: [Pantry]) -> Bool {
  delivery.gift == gift
    and pantries.get(delivery.to) is some(pantry)
    and pantry.name.key == gift.pantry.key
    and pantry.need > 0
    and 0 <= delivery.sent <= gift.cases
    and delivery.sent + delivery.unplaced == gift.cases
}

// Returns what becomes of each gift, and the refrigerator space that each pantry then has left.
// Chilled gifts take the space in their order, and what doesn't fit is unplaced.
pub fn deliver(gifts: [Gift], pantries: [Pantry]) -> (List<Delivery>, List<Size>) {
  claim result.0.size == gifts.size and result.1.size == pantries.size
  claim every i, delivery in result.0 { is_delivery_of(delivery, gifts[i], pantries) }
  claim every j, pantry in pantries { result.1[j] == pantry.fridge_space - chilled_to(result.0, j) }
  claim every delivery in result.0 {
    if delivery.unplaced > 0 {
      delivery.gift.storage is :chilled and result.1.get(delivery.to) == 0
    }
  }

  var positions = Map<Text, Int>()
  for j, pantry in pantries {
    invariant every key, at in positions {
      pantries.get(at) is some(listed) and listed.name.key == key and listed.need > 0
    }

    if pantry.need > 0 { positions[pantry.name.key] = j }
  }

  var deliveries = List<Delivery>()
  var space_left: List<Size> = pantries.map(pantry => pantry.fridge_space)
  for done, gift in gifts {
    invariant deliveries.size == done and space_left.size == pantries.size

    to = positions.get(gift.pantry.key) else panic("each gift is for a pantry that has a need")
    var sent = gift.cases
    if gift.storage is :chilled {
      sent = min(sent, space_left[to])
      space_left[to] -= sent
    }

    deliveries.push(Delivery { gift, to, sent, unplaced: gift.cases - sent })
  }

  (deliveries, space_left)
}
