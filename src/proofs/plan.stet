// Why the counting sort gives each station a place of its own, among those of its slice.
part of plan

spec fn slice_of(ground: Grid, corner: Corner) -> Int {
  opaque
  across = area.areas_across(ground)
  own_row(ground, corner) * across * slices
    + (corner.x / (area_side / slices)).clamp(0, across * slices - 1)
}

spec fn are_sorted(ground: Grid, visitors: [Visitor], starts: [u32]) -> Bool {
  every slice in 0..starts.size {
    starts[slice] <= visitors.size and every rank in 0..visitors.size {
      (rank < starts[slice]) == (slice_of(ground, visitors[rank].corner) < slice)
    }
  }
}

// Among the first `count` keys.
spec fn count_of(keys: [u32], count: Int, key: Int) -> Int {
  claim result >= 0

  if count <= 0 or count > keys.size { return 0 }
  count_of(keys, count - 1, key) + Int(keys[count - 1] == key)
}

spec fn count_below(keys: [u32], limit: Int) -> Int {
  opaque

  claim 0 <= result <= keys.size

  keys.count(key => key < limit)
}

// The stations from `first` on have their places, at the ends of their slices.
spec fn is_sorted_from(
  ground: Grid,
  keys: [u32],
  first: Int,
  ranks: [u32],
  starts: [u32],
  visitors: [Visitor],
) -> Bool {
  0 <= first <= keys.size
    and ranks.size == keys.size
    and visitors.size == keys.size
    and (every station in 0..keys.size {
      keys[station] < starts.size
        and if station < first {
          ranks[station] == keys[station]
        } else {
          starts[keys[station]] <= ranks[station] < count_below(keys, keys[station] + 1)
        }
    })
    and every key in 0..starts.size {
      starts[key] == count_below(keys, key) + count_of(keys, first, key)
        and starts[key] <= count_below(keys, key + 1)
        and every rank in starts[key]..count_below(keys, key + 1) {
          slice_of(ground, visitors[rank].corner) == key
        }
    }
}

proof fn sort_begins(ground: Grid, keys: [u32], ranks: [u32], starts: [u32], visitors: [Visitor]) {
  require ranks == keys, visitors.size == keys.size, every key in keys { key < starts.size }
  require every key in 0..starts.size { starts[key] == count_below(keys, key + 1) }
  claim is_sorted_from(ground, keys, keys.size, ranks, starts, visitors)
}

proof fn one_more_sorted(
  ground: Grid,
  keys: [u32],
  station: Int,
  visitor: Visitor,
  ranks_before: [u32],
  starts_before: [u32],
  visitors_before: [Visitor],
  ranks: [u32],
  starts: [u32],
  visitors: [Visitor],
) {
  require station >= 0,
    is_sorted_from(ground, keys, station + 1, ranks_before, starts_before, visitors_before)
  require ranks.size == keys.size, slice_of(ground, visitor.corner) == keys[station]

  spec (own, place) = (keys[station], ranks[station])

  require place == starts_before[own] - 1, place < keys.size
  require ranks == ranks_before.with_item_at(station, place),
    starts == starts_before.with_item_at(own, place)
  require identical(visitors, visitors_before.with_item_at(place, visitor))

  claim is_sorted_from(ground, keys, station, ranks, starts, visitors)
  claim every later in station + 1..keys.size { ranks[later] != place }

  prove every key in 0..starts.size {
    count_of(keys, station + 1, key) == count_of(keys, station, key) + Int(key == own)
  }
}

// The key whose places have `rank` among them, if it's below `limit`.
spec fn key_at(keys: [u32], rank: Int, limit: Int) -> Int {
  if limit <= 1 or count_below(keys, limit - 1) <= rank {
    limit - 1
  } else {
    key_at(keys, rank, limit - 1)
  }
}

proof fn key_is_found(keys: [u32], rank: Int, limit: Int) {
  require limit >= 0, 0 <= rank < count_below(keys, limit)

  spec key = key_at(keys, rank, limit)
  claim 0 <= key < limit, count_below(keys, key) <= rank < count_below(keys, key + 1)

  decreases limit

  if limit > 1 and count_below(keys, limit - 1) > rank { key_is_found(keys, rank, limit - 1) }
}

proof fn sort_ends(ground: Grid, keys: [u32], ranks: [u32], starts: [u32], visitors: [Visitor]) {
  require is_sorted_from(ground, keys, 0, ranks, starts, visitors)
  claim are_sorted(ground, visitors, starts), every rank in ranks { rank < visitors.size }

  prove every slice in 0..starts.size {
    every rank in 0..visitors.size {
      (rank < starts[slice]) == (slice_of(ground, visitors[rank].corner) < slice)
    }
  } by {
    key_is_found(keys, rank, starts.size)
  }
}
