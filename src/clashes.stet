// Settles clashes among several lists of keys, each of which has picked one of its keys. Two lists
// clash if they pick the same key but end in different ones.

// Returns each list's final pick. All the lists that come to a key where there has been a clash
// move on to their next, unless it's their last. That may start another clash, so only the lists
// that are affected are looked at again, or a long chain would take quadratic time.
pub fn settle(keys: [List<Text>], first_picks: [Size]) -> List<Size> {
  var picks = copy first_picks
  var waiting: List<Size> = List.filled_by(keys.size, owner => owner)
  var arrivals = Map<Text, List<Size>>(), contested = Set<Text>()
  while waiting.pop() is some(owner) {
    picked = keys[owner][picks[owner]]
    if not contested.has(picked) {
      edit arrived = arrivals.get_or_insert(picked, [])
      arrived.push(owner)
      if keys[arrived[0]].last() != keys[owner].last() {
        contested.add(picked)
        waiting.extend(arrived)
      }
    } else if picks[owner] + 1 < keys[owner].size {
      picks[owner] += 1
      waiting.push(owner)
    }
  }

  picks
}
