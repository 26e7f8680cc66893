// A list of items for each id. They're all packed into one, since a large map has very many.
internal type Groups<I: Index, T> { starts: List<u32>, items: List<T> }

// `count` is the number of ids. Each group has its items in the order that they're given.
internal fn Groups.new<I, T: Plain>(count: Size, members: [(I, T)]) -> Groups<I, T> {
  // Each group is filled from its end, which leaves its start behind.
  var starts = List.filled(count + 1, u32(0)), items = members.map(((_, item)) => item)
  for (id, _) in members { starts[Int(id)] += 1 }
  for at in 0..count { starts[at + 1] += starts[at] }
  for (id, item) in reverse members {
    starts[Int(id)] -= 1
    items[starts[Int(id)]] = item
  }

  Groups { starts, items }
}

internal fn Groups.at<I, T>(self, id: I) -> [T] { @items[@starts[Int(id)]..@starts[Int(id) + 1]] }

internal fn Groups.sort_each<I, T: Index>(edit self) {
  for at in 1..@starts.size { @items[@starts[at - 1]..@starts[at]].sort() }
}
