// Settles clashes among several lists of keys, each of which has picked one of its keys. Two lists
// clash if they pick the same key but end in different ones.

pub spec fn are_picks(keys: [List<Text>], picks: [Size]) -> Bool {
  picks.size == keys.size and every owner in 0..keys.size { picks[owner] < keys[owner].size }
}

pub spec fn has_no_clash(keys: [List<Text>], picks: [Size]) -> Bool {
  are_picks(keys, picks) and every a in 0..keys.size, b in 0..keys.size {
    if keys[a][picks[a]] == keys[b][picks[b]] { keys[a].last() == keys[b].last() }
  }
}

// The list has picked this key, or one after it.
pub spec fn has_reached(own: [Text], pick: Int, held: Str) -> Bool {
  any at in 0..own.size { at <= pick and own[at] == held }
}

// Returns each list's final pick. All the lists that come to a key where there has been a clash
// move on to their next, unless it's their last. That may start another clash, so only the lists
// that are affected are looked at again, or a long chain would take quadratic time.
pub fn settle(keys: [List<Text>], first_picks: [Size]) -> List<Size> {
  proved require are_picks(keys, first_picks)

  claim has_no_clash(keys, result)
  claim if has_no_clash(keys, first_picks) { result == first_picks }

  // A list only gives up a key that another has reached.
  claim every owner in 0..keys.size {
    every passed in first_picks[owner]..result[owner] {
      any other in 0..keys.size {
        other != owner and has_reached(keys[other], result[other], keys[owner][passed])
      }
    }
  }

  var picks = copy first_picks
  var waiting: List<Size> = List.filled_by(keys.size, owner => owner)
  var arrivals = Map<Text, List<Size>>(), contested = Set<Text>()
  while waiting.pop() is some(owner) {
    invariant are_picks(keys, picks) and every each in waiting { each < keys.size }
    invariant if has_no_clash(keys, first_picks) { picks == first_picks and contested.is_empty() }
    invariant every held, arrived in arrivals {
      every each in arrived {
        each < keys.size and (contested.has(held) or keys[each][picks[each]] == held)
      }
    }

    invariant every held in contested {
      any a in 0..keys.size, b in 0..keys.size {
        a != b and has_reached(keys[a], picks[a], held) and has_reached(keys[b], picks[b], held)
      }
    }

    invariant every each in 0..keys.size {
      every passed in first_picks[each]..picks[each] { contested.has(keys[each][passed]) }
    }

    invariant every each in 0..keys.size {
      held = keys[each][picks[each]]
      waiting.has(each)
        or if contested.has(held) {
          picks[each] == keys[each].size - 1
        } else {
          arrivals.get(held) is some(arrived)
            and arrived.has(each)
            and keys[arrived[0]].last() == keys[each].last()
        }
    }

    picked = keys[owner][picks[owner]]
    if not contested.has(picked) {
      edit arrived = arrivals.get_or_insert(picked, [])
      arrived.push(owner)
      if keys[arrived[0]].last() != keys[owner].last() {
        contested.add(picked)
        waiting.extend(arrived)
      }
    } else if picks[owner] + 1 < keys[owner].size {
      picks[owner] += 1
      waiting.push(owner)
    }
  }

  picks
}
