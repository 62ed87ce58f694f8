// Facts about rays and the edges that they cross.
part of inside

// A line from `from_x, from_y` up to `to_x, to_y` passes 0,0 on the side where both of its ends
// are.
proof fn passes_beside(from_x: Int, from_y: Int, to_x: Int, to_y: Int) {
  claim if from_y <= 0 < to_y and from_x > 0 and to_x > 0 { from_x * to_y > to_x * from_y }
  claim if from_y <= 0 < to_y and from_x <= 0 and to_x <= 0 { from_x * to_y <= to_x * from_y }
}

pub proof fn floor_settles_most_edges(spot: Spot, edge: Segment, x: Int, y: Int) {
  require spot.rounds_down_to(x, y)
  claim (edge.from.y > y) == (edge.from.y * spot.scale > spot.y)
  claim (edge.to.y > y) == (edge.to.y * spot.scale > spot.y)
  claim if (edge.from.y > y) != (edge.to.y > y) and min(edge.from.x, edge.to.x) > x {
    spot.ray_crosses(edge)
  }

  claim if max(edge.from.x, edge.to.x) <= x { not spot.ray_crosses(edge) }

  (from_x, from_y) = (edge.from.x * spot.scale - spot.x, edge.from.y * spot.scale - spot.y)
  (to_x, to_y) = (edge.to.x * spot.scale - spot.x, edge.to.y * spot.scale - spot.y)
  prove (edge.from.x > x) == (from_x > 0) and (edge.to.x > x) == (to_x > 0)
  prove (edge.from.y > y) == (from_y > 0) and (edge.to.y > y) == (to_y > 0)
  same_sign(spot.side_of(edge), spot.scale, from_x * to_y - to_x * from_y)
  passes_beside(from_x, from_y, to_x, to_y)
  passes_beside(to_x, to_y, from_x, from_y)
}

proof fn same_sign(number: Int, factor: Int, product: Int) {
  require factor > 0, number * factor == product
  claim (number > 0) == (product > 0) and (number < 0) == (product < 0)
}

pub proof fn scale_is_ignored(edges: [Segment], spot: Spot, factor: Int, same: Spot) {
  require factor > 0
  require same.x == spot.x * factor, same.y == spot.y * factor, same.scale == spot.scale * factor
  claim spot.is_inside(edges) == same.is_inside(edges)

  prove every edge in edges { spot.ray_crosses(edge) == same.ray_crosses(edge) } by {
    same_sign(spot.side_of(edge), factor, same.side_of(edge))
    same_sign(edge.from.y * spot.scale - spot.y, factor, edge.from.y * same.scale - same.y)
    same_sign(edge.to.y * spot.scale - spot.y, factor, edge.to.y * same.scale - same.y)
  }
}

// From west of them all, a ray crosses every edge that passes its height.
proof fn ray_crosses_a_chain(edges: [Segment], spot: Spot, x: Int, y: Int) {
  require edges.size > 0, are_joined(edges), spot.rounds_down_to(x, y)
  require every edge in edges { min(edge.from.x, edge.to.x) > x }
  claim spot.is_inside(edges) == ((edges[0].from.y > y) != (edges[edges.size - 1].to.y > y))

  floor_settles_most_edges(spot, edges[edges.size - 1], x, y)
  last_edge_flips(edges, spot)
  if edges.size > 1 { ray_crosses_a_chain(edges[..edges.size - 1], spot, x, y) }
}

pub proof fn inside_is_within_bounds(edges: [Segment], bounds: Bounds, spot: Spot) {
  require form_a_loop(edges), every edge in edges { bounds.holds(edge.bounds()) }
  require spot.scale > 0, spot.is_inside(edges)
  claim bounds.left * spot.scale <= spot.x <= bounds.right * spot.scale
  claim bounds.bottom * spot.scale <= spot.y <= bounds.top * spot.scale

  (x, y) = (spot.x.floor_div(spot.scale), spot.y.floor_div(spot.scale))
  prove spot.rounds_down_to(x, y)
  if x < bounds.left { ray_crosses_a_chain(edges, spot, x, y) }
  if edges.first_where(edge => spot.ray_crosses(edge)) is some(crossed) {
    floor_settles_most_edges(spot, crossed, x, y)
  }

  prove bounds.left <= x < bounds.right and bounds.bottom <= y < bounds.top
}
