// Points and cells near a seam are in several pieces. One of the copies is chosen as the original,
// and a list of originals gives its position for each copy, itself included.

pub spec fn are_originals(originals: [Size], count: Int) -> Bool {
  originals.size == count
    and every original in originals { original < count and originals[original] == original }
}

// Items with equal keys are copies. Their original is the first that has the lowest rank.
pub fn choose_originals<K: Key + Copy>(keys: [K], ranks: [u8]) -> List<Size> {
  require keys.size == ranks.size
  claim result.size == keys.size
  claim every i in 0..keys.size {
    result[i] < keys.size and keys[result[i]] == keys[i] and ranks[result[i]] <= ranks[i]
  }

  claim every i in 0..keys.size {
    every j in 0..keys.size {
      if keys[i] == keys[j] { result[i] == result[j] }
    }
  }

  var best = Map<K, Size>()
  for position, key in keys {
    invariant every k, at in best { at < position and keys[at] == k }
    invariant every i in 0..position { best.get(keys[i]) is some(at) and ranks[at] <= ranks[i] }

    edit original = best.get_or_insert(key, position)
    if ranks[position] < ranks[original] { original = position }
  }

  keys.map(key => best[key])
}

expect choose_originals(["a", "b", "a", "a", "b"], [1, 1, 0, 0, 1]) == [2, 1, 2, 2, 1]

// For each original that has other copies, all of its copies, starting with itself.
pub fn groups(originals: [Size]) -> Map<Size, List<Size>> {
  claim every position, original in originals {
    position == original
      or (result.get(original) is some(group) and group.has(position) and group.has(original))
  }

  claim every original, group in result { is_group(group, original, originals) }

  claim every original, _ in result { originals.has(original) }

  var found = Map<Size, List<Size>>()
  for position, original in originals {
    invariant every key, group in found { is_group(group, key, originals) and originals.has(key) }
    invariant every i in 0..position {
      i == originals[i] or (found.get(originals[i]) is some(group) and group.has(i))
    }

    if position != original { found.get_or_insert(original, [original]).push(position) }
  }

  found
}

pub spec fn is_group(group: [Size], original: Size, originals: [Size]) -> Bool {
  group.size > 1
    and group[0] == original
    and every position in group { position == original or originals.get(position) == original }
}

expect groups([2, 1, 2, 2]).entry_list().map(entry => entry.value) == [[2, 0, 3]]
