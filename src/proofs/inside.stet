// Facts about rays and the edges that they cross.
part of inside

pub proof fn floor_settles_most_edges(spot: Spot, edge: Segment, x: Int, y: Int) {
  require spot.rounds_down_to(x, y)
  claim (edge.from.y > y) == (edge.from.y * spot.scale > spot.y)
  claim (edge.to.y > y) == (edge.to.y * spot.scale > spot.y)
  claim if (edge.from.y > y) != (edge.to.y > y) and min(edge.from.x, edge.to.x) > x {
    spot.ray_crosses(edge)
  }

  claim if max(edge.from.x, edge.to.x) <= x { not spot.ray_crosses(edge) }

  (from_x, from_y) = (edge.from.x * spot.scale - spot.x, edge.from.y * spot.scale - spot.y)
  (to_x, to_y) = (edge.to.x * spot.scale - spot.x, edge.to.y * spot.scale - spot.y)
  prove (edge.from.x > x) == (from_x > 0) and (edge.to.x > x) == (to_x > 0)

  // Measured from the spot, the signs of the edge's ends settle which side it's on.
  same_sign(spot.side_of(edge), spot.scale, from_x * to_y - to_x * from_y)
}

proof fn same_sign(number: Int, factor: Int, product: Int) {
  require factor > 0, number * factor == product
  claim (number > 0) == (product > 0) and (number < 0) == (product < 0)
}

pub proof fn scale_is_ignored(edges: [Segment], spot: Spot, factor: Int, same: Spot) {
  require factor > 0
  require same.x == spot.x * factor, same.y == spot.y * factor, same.scale == spot.scale * factor
  claim spot.is_inside(edges) == same.is_inside(edges)

  prove every edge in edges { spot.ray_crosses(edge) == same.ray_crosses(edge) } by {
    same_sign(spot.side_of(edge), factor, same.side_of(edge))
  }
}

// From west of them all, a ray crosses every edge that passes its height.
proof fn ray_crosses_a_chain(edges: [Segment], spot: Spot, x: Int, y: Int) {
  require edges.size > 0, are_joined(edges), spot.rounds_down_to(x, y)
  require every edge in edges { min(edge.from.x, edge.to.x) > x }
  claim spot.is_inside(edges) == ((edges[0].from.y > y) != (edges[edges.size - 1].to.y > y))

  floor_settles_most_edges(spot, edges[edges.size - 1], x, y)
  if edges.size > 1 { ray_crosses_a_chain(edges[..edges.size - 1], spot, x, y) }
}

pub proof fn inside_is_within_bounds(edges: [Segment], bounds: Bounds, spot: Spot) {
  require form_a_loop(edges), every edge in edges { bounds.holds(edge.bounds()) }
  require spot.scale > 0, spot.is_inside(edges)
  claim bounds.left * spot.scale <= spot.x <= bounds.right * spot.scale
  claim bounds.bottom * spot.scale <= spot.y <= bounds.top * spot.scale

  (x, y) = (spot.x.floor_div(spot.scale), spot.y.floor_div(spot.scale))
  prove spot.rounds_down_to(x, y)
  if x < bounds.left { ray_crosses_a_chain(edges, spot, x, y) }
  if edges.first_where(edge => spot.ray_crosses(edge)) is some(crossed) {
    floor_settles_most_edges(spot, crossed, x, y)
  }

  prove bounds.left <= x < bounds.right and bounds.bottom <= y < bounds.top
}
