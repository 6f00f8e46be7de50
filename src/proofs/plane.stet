// Facts about `encloses` that hold for any list of corners.
part of plane

// The ray needn't point east.
//
// Two rays from a point have a wedge between them. An edge goes into it or out of it just when it
// crosses one ray and not the other, and the outline ends where it began.
pub proof fn any_ray_will_do(corners: [Position], point: Point, ray: Arrow) {
  require ray.east != 0 or ray.north != 0
  claim encloses(corners, point)
    == (is_on_outline(corners, point) or crossing_count(corners, corners.size, point, ray) % 2 == 1)

  if corners.size > 0 and not is_on_outline(corners, point) {
    rays_agree_so_far(corners, corners.size, point, ray)
  }
}

proof fn rays_agree_so_far(corners: [Position], count: Int, point: Point, ray: Arrow) {
  require ray.east != 0 or ray.north != 0
  require 0 < corners.size, 0 <= count <= corners.size, not is_on_outline(corners, point)
  claim (crossing_count(corners, count, point, ray) % 2
      == crossing_count(corners, count, point, Arrow { east: 1, north: 0 }) % 2)
    == (is_in_wedge(corners[0], point, ray)
      == is_in_wedge(corners[after(count - 1, corners.size)], point, ray))

  if count > 0 {
    rays_agree_so_far(corners, count - 1, point, ray)
    edge_crosses_wedge(corners[count - 1], corners[after(count - 1, corners.size)], point, ray)
  }
}

// Whether turning left from due east reaches the corner no later than it reaches the ray.
spec fn is_in_wedge(corner: Position, point: Point, ray: Arrow) -> Bool {
  opaque
  a = point.arrow_to(corner)
  if ray.north > 0 { return a.north > 0 and ray.cross(a) <= 0 }
  if ray.north < 0 { return a.north > 0 or ray.cross(a) <= 0 }
  ray.east < 0 and (a.north > 0 or (a.north == 0 and a.east < 0))
}

proof fn edge_crosses_wedge(from: Position, to: Position, point: Point, ray: Arrow) {
  require ray.east != 0 or ray.north != 0, not is_on_edge(from, to, point)
  claim (crosses(from, to, point, ray) == crosses(from, to, point, Arrow { east: 1, north: 0 }))
    == (is_in_wedge(from, point, ray) == is_in_wedge(to, point, ray))

  (a, b) = (point.arrow_to(from), point.arrow_to(to))
  prove ray.cross(a) * b.north - ray.cross(b) * a.north == -ray.north * a.cross(b)
}

// A point is outside if some ray from it points away from every corner.
pub proof fn outside_if_all_behind(corners: [Position], point: Point, ray: Arrow) {
  require every corner in corners { is_behind(corner, point, ray) }
  claim not encloses(corners, point)

  if corners.size > 0 {
    prove every i in 0..corners.size {
      (from, to) = (corners[i], corners[after(i, corners.size)])
      not is_on_edge(from, to, point) and not crosses(from, to, point, ray)
    } by {
      edge_is_behind(corners[i], corners[after(i, corners.size)], point, ray)
    }

    prove every count in 0..=corners.size { crossing_count(corners, count, point, ray) == 0 }
    any_ray_will_do(corners, point, ray)
  }
}

pub spec fn is_behind(corner: Position, point: Point, ray: Arrow) -> Bool {
  ray.dot(point.arrow_to(corner)) < 0
}

proof fn edge_is_behind(from: Position, to: Position, point: Point, ray: Arrow) {
  require is_behind(from, point, ray), is_behind(to, point, ray)
  claim not is_on_edge(from, to, point) and not crosses(from, to, point, ray)

  (a, b) = (point.arrow_to(from), point.arrow_to(to))
  prove ray.dot(ray) > 0
  prove ray.dot(a) * ray.cross(b) - ray.dot(b) * ray.cross(a) == ray.dot(ray) * a.cross(b)
}

// What a line through the point says about whether that's on an edge.
pub proof fn on_edge_by_sides(from: Position, to: Position, point: Point, ray: Arrow) {
  claim {
    (a, b) = (point.arrow_to(from), point.arrow_to(to))
    if (ray.cross(a) > 0) != (ray.cross(b) > 0) {
      is_on_edge(from, to, point) == (a.cross(b) == 0)
    } else {
      ray.cross(a) == 0 or ray.cross(b) == 0 or not is_on_edge(from, to, point)
    }
  }

  (a, b) = (point.arrow_to(from), point.arrow_to(to))
  prove ray.cross(a) * b.north - ray.cross(b) * a.north == -ray.north * a.cross(b)
  prove ray.cross(a) * b.east - ray.cross(b) * a.east == -ray.east * a.cross(b)
}

pub spec fn Point.scaled(self, factor: Int) -> Point {
  Point { lat: @lat * factor, lon: @lon * factor, scale: @scale * factor }
}

// It doesn't matter how a point is written.
pub proof fn scale_makes_no_difference(corners: [Position], point: Point, factor: Int) {
  require factor > 0
  claim encloses(corners, point.scaled(factor)) == encloses(corners, point)

  east = Arrow { east: 1, north: 0 }
  prove every i in 0..corners.size {
    (from, to) = (corners[i], corners[after(i, corners.size)])
    is_on_edge(from, to, point.scaled(factor)) == is_on_edge(from, to, point)
      and crosses(from, to, point.scaled(factor), east) == crosses(from, to, point, east)
  } by {
    edge_at_any_scale(corners[i], corners[after(i, corners.size)], point, factor)
  }

  // So the ray crosses the same edges.
  prove every count in 0..=corners.size {
    crossing_count(corners, count, point.scaled(factor), east)
      == crossing_count(corners, count, point, east)
  }
}

proof fn edge_at_any_scale(from: Position, to: Position, point: Point, factor: Int) {
  require factor > 0
  claim is_on_edge(from, to, point.scaled(factor)) == is_on_edge(from, to, point)
  claim crosses(from, to, point.scaled(factor), Arrow { east: 1, north: 0 })
    == crosses(from, to, point, Arrow { east: 1, north: 0 })

  (a, b) = (point.arrow_to(from), point.arrow_to(to))
  (c, d) = (point.scaled(factor).arrow_to(from), point.scaled(factor).arrow_to(to))
  prove c.east == a.east * factor and c.north == a.north * factor
  prove d.east == b.east * factor and d.north == b.north * factor
  prove c.cross(d) == a.cross(b) * factor * factor
}
