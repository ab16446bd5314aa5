// The plain search that the fast one is compared with. It shares no code with it.

// Every set of one to four positions below `size`.
pub fn every_set(size: Size) -> List<List<Size>> {
  var sets = List<List<Size>>()
  for a in 0..size {
    sets.push([a])
    for b in a + 1..size {
      sets.push([a, b])
      for c in b + 1..size {
        sets.push([a, b, c])
        for d in c + 1..size { sets.push([a, b, c, d]) }
      }
    }
  }

  sets
}
