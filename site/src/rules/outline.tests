fn points(pairs: [(Coordinate, Coordinate)]) -> List<Point> {
  pairs.map(((x, y)) => Point { x, y })
}

test "a square and a dart are outlines" {
  expect Outline.through(points([(0, 0), (4, 0), (4, 4), (0, 4)])).corners.size == 4
  expect Outline.through(points([(0, 0), (4, 2), (0, 4), (3, 2)])).corners.size == 4
}

test "a bow tie is refused, even where it's the closing edge that crosses" {
  expect Outline.through(points([(0, 0), (4, 4), (4, 0), (0, 4)])) fails Crossing {
    first_edge: 0,
    second_edge: 2,
  }

  expect Outline.through(points([(0, 0), (4, 0), (0, 4), (4, 4)])) fails Crossing {
    first_edge: 1,
    second_edge: 3,
  }
}

test "a corner that only touches another edge is refused" {
  expect Outline.through(points([(0, 0), (4, 0), (4, 4), (2, 0), (0, 4)])) fails Crossing { .. }
}

type Small = Int where 0 <= it <= 3

// On a grid this small, edges that meet do so at some number of steps of 1/n, for n up to 18.
fn share_a_point(a: Point, b: Point, c: Point, d: Point) -> Bool {
  for n in 1..=18 {
    for s in 0..=n {
      for t in 0..=n {
        if (n - s) * a.x + s * b.x == (n - t) * c.x + t * d.x
            and (n - s) * a.y + s * b.y == (n - t) * c.y + t * d.y {
          return true
        }
      }
    }
  }

  false
}

test "edges meet just when they share a point" (ends: [(Small, Small); 4]) {
  [a, b, c, d] = ends.map(((x, y)) => Point { x, y }) else panic("there are four ends")
  expect edges_meet(a, b, c, d) == share_a_point(a, b, c, d)
}
