// Adds a week's rounding to the balances in the ledger.
part of week

// Adds each pantry's shares to its overall and chilled balances, and subtracts what it's sent.
fn credit_portions(edit ledger: Ledger, pantries: [Pantry], portions: Portions) {
  claim every key: Text {
    ledger.owed(key)
      == (old ledger).owed(key)
        + shortfall_of(key, pantries, portions.chilled, pantries.size)
        + shortfall_of(key, pantries, portions.dry, pantries.size)
  }

  claim every key: Text {
    ledger.owed_chilled(key)
      == (old ledger).owed_chilled(key)
        + shortfall_of(key, pantries, portions.chilled, pantries.size)
  }

  claim identical(ledger.columns, (old ledger).columns)

  for j, pantry in pantries {
    invariant every key: Text {
      ledger.owed(key)
        == (old ledger).owed(key)
          + shortfall_of(key, pantries, portions.chilled, j)
          + shortfall_of(key, pantries, portions.dry, j)
    }

    invariant every key: Text {
      ledger.owed_chilled(key)
        == (old ledger).owed_chilled(key) + shortfall_of(key, pantries, portions.chilled, j)
    }

    chilled = portions.chilled[j].shortfall()
    ledger.open_account(pantry.name)
    ledger.credit(:overall, pantry.name, chilled + portions.dry[j].shortfall())
    ledger.credit(:chilled, pantry.name, chilled)
  }
}

// Adds each pantry's part of each lot to its balance of that item, and subtracts what it's sent.
fn credit_items(
  edit ledger: Ledger,
  storage: Storage,
  lots: [Lot],
  pantries: [Pantry],
  divided: Division,
) {
  claim every key: Text { ledger.owed(key) == (old ledger).owed(key) }
  claim every key: Text { ledger.owed_chilled(key) == (old ledger).owed_chilled(key) }
  claim every item: Item, key: Text {
    ledger.owed_of(item, key)
      == (old ledger).owed_of(item, key)
        + if item.storage == storage {
          item_shortfall(item.key, key, lots, pantries, divided, lots.size)
        } else {
          0
        }
  }

  for i, lot in lots {
    invariant every key: Text { ledger.owed(key) == (old ledger).owed(key) }
    invariant every key: Text { ledger.owed_chilled(key) == (old ledger).owed_chilled(key) }
    invariant every item: Item, key: Text {
      ledger.owed_of(item, key)
        == (old ledger).owed_of(item, key)
          + if item.storage == storage {
            item_shortfall(item.key, key, lots, pantries, divided, i)
          } else {
            0
          }
    }

    column = ledger.open_column(storage, lot.item)
    credit_lot(edit ledger, column, pantries, divided.placements[i])
  }
}

fn credit_lot(edit ledger: Ledger, item: Item, pantries: [Pantry], placement: Placement) {
  claim every key: Text { ledger.owed(key) == (old ledger).owed(key) }
  claim every key: Text { ledger.owed_chilled(key) == (old ledger).owed_chilled(key) }
  claim every other: Item, key: Text {
    ledger.owed_of(other, key)
      == (old ledger).owed_of(other, key)
        + if other == item { lot_shortfall(key, pantries, placement, pantries.size) } else { 0 }
  }

  balance = Balance.item(item)
  for j, pantry in pantries {
    invariant every other: Item, key: Text {
      ledger.owed_of(other, key)
        == (old ledger).owed_of(other, key)
          + if other == item { lot_shortfall(key, pantries, placement, j) } else { 0 }
    }

    ledger.credit(balance, pantry.name, placement.parts[j] - placement.sent[j] * one_case)
  }
}
