// What each pantry is owed from the rounding of earlier weeks.
import ./names { Name }

// `owed` is in millionths of a case. It's negative if the pantry has had more than its share.
// `owed_chilled` is the same for its chilled cases alone.
pub data Account { pantry: Text, owed: Int, owed_chilled: Int }

pub type Storage = chilled | dry

// Chilled milk and dry milk are different items. `key` is that of the item's name.
pub data Item { storage: Storage, key: Text }

// Which of a pantry's balances is meant.
pub type Balance = overall | chilled | item(Item)

// What pantries are owed of one item, by their keys, in millionths of a case.
pub data Column { name: Text, owed: Map<Text, Int> }

pub type Ledger {
  pub readonly accounts: Map<Text, Account>,
  pub readonly columns: Map<Item, Column>,
}
  // Whoever has a balance of an item has a row to save it in.
  claim every _, column in @columns {
    every key, _ in column.owed { @accounts.has(key) }
  }

pub fn Ledger.new() -> Ledger { Ledger { accounts: Map(), columns: Map() } }

// A pantry that isn't in the ledger is owed nothing.
pub fn Ledger.owed(self, key: Str) -> Int { @accounts.get(key)?.owed else 0 }

pub fn Ledger.owed_chilled(self, key: Str) -> Int { @accounts.get(key)?.owed_chilled else 0 }

pub fn Ledger.owed_of(self, item: Item, key: Str) -> Int {
  column = @columns.get(item) else return 0
  column.owed.get(key) else 0
}

pub fn Ledger.amount(self, balance: Balance, key: Str) -> Int {
  match balance {
    :overall => @owed(key)
    :chilled => @owed_chilled(key)
    :item(item) => @owed_of(item, key)
  }
}

// Gives a pantry the next account if it has none, and this spelling of its name.
pub fn Ledger.open_account(edit self, name: Name) {
  claim @accounts.has(name.key) and identical(@columns, old @columns)
  claim every key: Text { @owed(key) == (old self).owed(key) }
  claim every key: Text { @owed_chilled(key) == (old self).owed_chilled(key) }

  edit account = @accounts.get_or_insert(name.key, Account { pantry: "", owed: 0, owed_chilled: 0 })
  account.pantry = name.text
}

// Gives an item the next column if it has none, and this spelling of its name.
pub fn Ledger.open_column(edit self, storage: Storage, name: Name) -> Item {
  claim result == Item { storage, key: name.key } and @columns.has(result)
  claim identical(@accounts, old @accounts)
  claim every item: Item, key: Text { @owed_of(item, key) == (old self).owed_of(item, key) }

  item = Item { storage, key: name.key }
  edit column = @columns.get_or_insert(item, Column { name: "", owed: Map() })
  column.name = name.text
  item
}

// Adds to one of a pantry's balances, and opens its account if it needs one to hold that. An item's
// column has to be open already.
pub fn Ledger.credit(edit self, balance: Balance, name: Name, millionths: Int) {
  claim every key: Text {
    @owed(key)
      == (old self).owed(key) + if balance is :overall and key == name.key { millionths } else { 0 }
  }

  claim every key: Text {
    @owed_chilled(key)
      == (old self).owed_chilled(key)
        + if balance is :chilled and key == name.key { millionths } else { 0 }
  }

  claim every item: Item, key: Text {
    @owed_of(item, key)
      == (old self).owed_of(item, key)
        + if balance == :item(item) and key == name.key { millionths } else { 0 }
  }

  claim if balance is not :item(_) { identical(@columns, old @columns) }

  if millionths == 0 { return }
  if not @accounts.has(name.key) { @open_account(name) }
  match balance {
    :overall => @accounts[name.key].owed += millionths
    :chilled => @accounts[name.key].owed_chilled += millionths
    :item(item) => @columns[item].owed.get_or_insert(name.key, 0) += millionths
  }
}

test "a pantry keeps its account however its name is typed" {
  var ledger = Ledger()
  ledger.credit(:overall, Name("Café Nord"), 5)
  ledger.credit(:overall, Name(" CAFE\u{301} nord "), -2)
  expect ledger.accounts.size == 1 and ledger.owed(Name("café nord").key) == 3
}
