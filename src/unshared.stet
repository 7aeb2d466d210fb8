// Finds, in each of several lists of keys, the first key that no other list has.

// A list other than the one at `owner` has this key.
pub spec fn is_shared(keys: [List<Text>], owner: Int, held: Str) -> Bool {
  any other in 0..keys.size { other != owner and keys[other].has(held) }
}

// Returns a position for each list, or none if all its keys are shared.
pub fn first_unshared(keys: [List<Text>]) -> List<Size?> {
  claim result.size == keys.size
  claim every owner in 0..keys.size { is_first_unshared(keys, owner, result[owner]) }

  index = index_holders(keys)
  var positions = List<Size?>()
  for owner, own in keys {
    invariant positions.size == owner
    invariant every done in 0..owner { is_first_unshared(keys, done, positions[done]) }

    position = own.find_where(held => index[held].first == index[held].last)
    positions.push(position)
  }

  positions
}

pub spec fn is_first_unshared(keys: [List<Text>], owner: Int, position: Size?) -> Bool {
  own = keys.get(owner) else return false
  match position {
    some(at) => at < own.size
      and not is_shared(keys, owner, own[at])
      and every earlier in 0..at { is_shared(keys, owner, own[earlier]) }
    none => every at in 0..own.size { is_shared(keys, owner, own[at]) }
  }
}

// The positions of the first and last lists that have some key.
data Holders { first: Int, last: Int }

fn index_holders(keys: [List<Text>]) -> Map<Text, Holders> {
  claim is_sound(result, keys)
  claim every at in 0..keys.size {
    every held in keys[at] { covers(result, held, at) }
  }

  var index = Map<Text, Holders>()
  for owner, own in keys {
    for done, next in own {
      invariant every at in 0..owner {
        every held in keys[at] { covers(index, held, at) }
      }

      invariant every held in own[..done] { covers(index, held, owner) }

      before = index.get(next) else Holders { first: owner, last: owner }
      index[next] = Holders { first: min(before.first, owner), last: max(before.last, owner) }
    }
  }

  index
}

spec fn is_sound(index: Map<Text, Holders>, keys: [List<Text>]) -> Bool {
  every held, holders in index {
    0 <= holders.first <= holders.last < keys.size
      and keys[holders.first].has(held)
      and keys[holders.last].has(held)
  }
}

spec fn covers(index: Map<Text, Holders>, held: Str, owner: Int) -> Bool {
  index.get(held) is some(holders) and holders.first <= owner <= holders.last
}
