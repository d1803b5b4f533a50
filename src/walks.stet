// Takes apart a walk that visits some vertices more than once.

// Step i goes from walk[i] to walk[i + 1]. Returns the steps, divided into loops that visit no
// vertex twice. If the walk doesn't end where it began, the last list is a path between its ends.
pub fn untangle(walk: [Size]) -> List<List<Size>> {
  var strands = List<List<Size>>(), path = List<Size>(), depths = Map<Size, Size>()
  for step in 0..walk.size - 1 {
    depths[walk[step]] = path.size
    path.push(step)
    depth = depths.get(walk[step + 1]) else continue
    closed = path.split_off(depth)
    for earlier in closed { _ = depths.swap_remove(walk[earlier]) }
    strands.push(closed)
  }

  if not path.is_empty() { strands.push(path) }
  strands
}

expect untangle([7]).is_empty()
expect untangle([7, 8, 9, 7]) == [[0, 1, 2]]
expect untangle([7, 8, 5, 8, 9, 7]) == [[1, 2], [0, 3, 4]]
expect untangle([7, 8, 5, 6, 8, 5]) == [[1, 2, 3], [0, 4]]
