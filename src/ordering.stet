// Sorts items that can't all stand in every position. Swapping pairs isn't enough, since it may
// take a longer chain of moves to free a position.

// Gives each position in turn the lowest key that it can have while the earlier ones keep theirs,
// and every item still fits. `order[position]` is an item, and `keys[item]` is that item's key. An
// item with no key is a blank, which is preferred to any key but the lowest that's left.
pub fn sort(edit order: List<Size>, keys: [F64?], fits: fn(Size, Size) -> Bool) {
  for position in 0..order.size {
    lowest = order[position..].filter_map(item => keys[item]).min() else return
    ranks = order.map(item => if keys[item] is some(key) { (key, 0) } else { (lowest, 1) })
    var last = position
    chains = chains_from(order, position, (item, to) => {
      (to > position or keys[item] == keys[order[to]]) and fits(item, to)
    })

    for end, from in chains {
      if from is none or not fits(order[end], position) { continue }
      if ranks[end] < ranks[last] { last = end }
    }

    // The item at the end of the chain takes this position, and the others each move up by one.
    while chains[last] is some(from) {
      order.swap(last, from)
      last = from
    }
  }
}

// If the item at `start` leaves, it displaces another, which displaces another, and so on. Returns,
// for each position that such a chain can reach, the position that its new item would come from.
fn chains_from(order: [Size], start: Size, can_move: fn(Size, Size) -> Bool) -> List<Size?> {
  var chains = List<Size?>.filled(order.size, none)
  var unreached = List.filled_by(order.size, position => Size(position))
  var displaced: List<Size> = [start]
  _ = unreached.remove(start)
  while displaced.pop() is some(from) {
    unreached.retain(to => {
      if not can_move(order[from], to) { return true }
      chains[to] = from
      displaced.push(to)
      false
    })
  }

  chains
}
