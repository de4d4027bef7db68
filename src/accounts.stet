// The distributors' names. Millions of scans share a few hundred of them, so a scan holds an id.
import unicode
import ./spelling

pub type AccountId = distinct u32

pub type Accounts { names: List<Text>, by_key: Map<Text, AccountId> }

pub fn Accounts.new() -> Accounts { Accounts { names: [], by_key: Map() } }

// Opens an account if the name is new. It keeps the spelling that it's first given.
pub fn Accounts.find_or_add(edit self, name: Str) -> AccountId {
  if @find(name) is some(known) { return known }
  id = AccountId(u32(@names.size))
  @names.push(unicode.trim(name))
  @by_key[spelling.key(name)] = id
  id
}

pub fn Accounts.find(self, name: Str) -> AccountId? { @by_key.get(spelling.key(name)) }

pub fn Accounts.name(self, id: AccountId) -> Str { @names[Int(id)] }

pub fn Accounts.count(self) -> Size { @names.size }

pub fn Accounts.by_name(self) -> List<AccountId> { @in_order(@by_key.values()) }

// Sorts some of the accounts by name.
pub fn Accounts.in_order(self, ids: [AccountId]) -> List<AccountId> {
  ids.sorted_by(id => spelling.key(@name(id)))
}
