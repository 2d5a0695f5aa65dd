// Why the tests in plane.stet mean what their names say.
part of plane

pub proof fn meeting_is_mutual(first: Ring, second: Ring) {
  claim rings_meet(first, second) == rings_meet(second, first)
}

// No crossing is missed: if the place s/n of the way from a to b is also t/n of the way from c to
// d, then `edges_meet` says so.
pub proof fn shared_place_is_found(a: Point, b: Point, c: Point, d: Point, s: Int, t: Int, n: Int) {
  require n > 0, 0 <= s <= n, 0 <= t <= n
  require a.x * (n - s) + b.x * s == c.x * (n - t) + d.x * t
  require a.y * (n - s) + b.y * s == c.y * (n - t) + d.y * t
  claim edges_meet(a, b, c, d)

  prove side(a, b, c) * (n - t) + side(a, b, d) * t == 0
  prove side(c, d, a) * (n - s) + side(c, d, b) * s == 0
  prove boxes_overlap(a, b, c, d)
}

// Whether the place s/n of the way from a to b is also t/n of the way from c to d.
spec fn share_place(a: Point, b: Point, c: Point, d: Point, s: Int, t: Int, n: Int) -> Bool {
  n > 0
    and 0 <= s <= n
    and 0 <= t <= n
    and a.x * (n - s) + b.x * s == c.x * (n - t) + d.x * t
    and a.y * (n - s) + b.y * s == c.y * (n - t) + d.y * t
}

spec fn blocks(a: Point, b: Point) -> Int { (b.x - a.x).abs() + (b.y - a.y).abs() }

spec fn lies_on(point: Point, a: Point, b: Point) -> Bool {
  share_place(a, b, point, point, blocks(a, point), 0, max(blocks(a, b), 1))
}

proof fn between_is_on(point: Point, a: Point, b: Point) {
  claim if side(a, b, point) == 0 and boxes_overlap(a, b, point, point) { lies_on(point, a, b) }
}

// Of two edges along one line whose boxes overlap, one has an end within the other's box.
proof fn overlap_has_an_end(a: Point, b: Point, c: Point, d: Point) {
  require side(a, b, c) == 0, side(a, b, d) == 0, side(c, d, a) == 0, side(c, d, b) == 0
  require boxes_overlap(a, b, c, d)
  claim boxes_overlap(c, d, a, a)
    or boxes_overlap(c, d, b, b)
    or boxes_overlap(a, b, c, c)
    or boxes_overlap(a, b, d, d)
}

// No crossing is made up: edges that are said to meet do share a place. Either an end of one lies
// on the other, or they cross at these fractions.
pub proof fn meeting_is_real(a: Point, b: Point, c: Point, d: Point) {
  require edges_meet(a, b, c, d)
  claim lies_on(a, c, d)
    or lies_on(b, c, d)
    or lies_on(c, a, b)
    or lies_on(d, a, b)
    or share_place(
      a,
      b,
      c,
      d,
      side(c, d, a).abs(),
      side(a, b, c).abs(),
      (side(c, d, a) - side(c, d, b)).abs(),
    )

  // Parallel edges only meet along one line, and any of the four ends may be the one that's shared.
  if side(c, d, a) == side(c, d, b) {
    overlap_has_an_end(a, b, c, d)
    between_is_on(a, c, d)
    between_is_on(b, c, d)
    between_is_on(c, a, b)
    between_is_on(d, a, b)
  }
}

// Neighboring edges aren't compared, but they can't double back unseen: no corner touches any edge
// but its own two. Edges go by the position of their second point.
pub proof fn corner_touches_only_its_edges(ring: Ring, corner: Int, edge: Int) {
  require not meets_itself(ring), 1 <= corner < ring.size, 1 <= edge < ring.size
  require edge != corner, edge != if corner == ring.size - 1 { 1 } else { corner + 1 }
  claim not edges_meet(ring[corner], ring[corner], ring[edge - 1], ring[edge])

  next = if corner == ring.size - 1 { 1 } else { corner + 1 }
  own = if are_neighbors(ring, min(corner, edge), max(corner, edge)) { next } else { corner }
  prove not meets_earlier_edge(ring, max(own, edge))
  ends_miss_too(ring[own - 1], ring[own], ring[edge - 1], ring[edge])
}

// Whether a corner lies between the eastward rays from p and from q.
spec fn is_between_rays(p: Point, q: Point, corner: Point) -> Bool {
  (p.y < corner.y <= q.y and side(p, q, corner) < 0)
    or (q.y < corner.y <= p.y and side(p, q, corner) > 0)
}

// An edge that misses pq can only enter or leave the strip between the rays by crossing one.
proof fn edge_enters_by_a_ray(p: Point, q: Point, a: Point, b: Point) {
  require not edges_meet(p, q, a, b)
  claim (ray_crosses(p, a, b) != ray_crosses(q, a, b))
    == (is_between_rays(p, q, a) != is_between_rays(p, q, b))
}

proof fn crossings_differ_by_strip(ring: Ring, p: Point, q: Point, count: Int) {
  require not ring_meets_edge(ring, p, q), 1 <= count <= ring.size
  claim (has_odd_crossings(ring, p, count) != has_odd_crossings(ring, q, count))
    == (is_between_rays(p, q, ring[0]) != is_between_rays(p, q, ring[count - 1]))

  if count > 1 {
    crossings_differ_by_strip(ring, p, q, count - 1)
    edge_enters_by_a_ray(p, q, ring[count - 2], ring[count - 1])
  }
}

proof fn ends_miss_too(p: Point, q: Point, a: Point, b: Point) {
  require not edges_meet(p, q, a, b)
  claim not edges_meet(p, p, a, b) and not edges_meet(q, q, a, b)
}

// A ring ends where it began, so it leaves the strip as often as it enters.
proof fn edge_stays_on_one_side(ring: Ring, p: Point, q: Point) {
  require not ring_meets_edge(ring, p, q)
  claim encloses(ring, p) == encloses(ring, q)

  crossings_differ_by_strip(ring, p, q, ring.size)
  prove every j in 1..ring.size {
    not edges_meet(p, p, ring[j - 1], ring[j]) and not edges_meet(q, q, ring[j - 1], ring[j])
  } by {
    ends_miss_too(p, q, ring[j - 1], ring[j])
  }
}

proof fn corner_is_with_first(inner: Ring, outer: Ring, index: Int) {
  require not rings_meet(inner, outer), 0 <= index < inner.size
  claim encloses(outer, inner[index]) == encloses(outer, inner[0])

  if index > 0 {
    corner_is_with_first(inner, outer, index - 1)
    edge_stays_on_one_side(outer, inner[index - 1], inner[index])
  }
}

// Of two rings that don't meet, each is wholly inside the other or wholly outside it.
pub proof fn one_corner_decides(inner: Ring, outer: Ring) {
  require not rings_meet(inner, outer)
  claim every corner in inner { encloses(outer, corner) == encloses(outer, inner[0]) }

  prove every i in 0..inner.size { encloses(outer, inner[i]) == encloses(outer, inner[0]) } by {
    corner_is_with_first(inner, outer, i)
  }
}
