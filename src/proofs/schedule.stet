part of schedule

// Joining the routes gives each of their passages once.
proof fn joined_routes(routes: [List<Passage>]) {
  require every index in 0..routes.size {
    every stop in 0..routes[index].size {
      routes[index][stop].procession == index and routes[index][stop].stop == stop
    }
  }

  spec passages = routes.flat_map(route => route)
  claim every passage: Passage { passages.has(passage) == is_on(routes, passage) }
  claim are_distinct(passages)

  if routes.size > 0 { joined_routes(routes[..routes.size - 1]) }
}
