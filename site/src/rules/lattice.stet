// Exact coordinates. Every edge of the tiling is one step in one of five directions, 72° apart, so
// a corner is named by how many steps of each kind lead to it.

// One of the five families of lines. The edges that a family crosses all point the same way.
pub type Family = Int where 0 <= it < 5

pub data Point { a: Int = 0, b: Int = 0, c: Int = 0, d: Int = 0, e: Int = 0 }

pub table step(family: Family) -> Point {
  0    => Point { a: 1 }
  1    => Point { b: 1 }
  2    => Point { c: 1 }
  3    => Point { d: 1 }
  else => Point { e: 1 }
}

pub fn Point.steps_of(self, family: Family) -> Int { [@a, @b, @c, @d, @e][family] }

pub fn Point.plus(self, other: Point) -> Point {
  Point { a: @a + other.a, b: @b + other.b, c: @c + other.c, d: @d + other.d, e: @e + other.e }
}

pub fn Point.minus(self, other: Point) -> Point {
  Point { a: @a - other.a, b: @b - other.b, c: @c - other.c, d: @d - other.d, e: @e - other.e }
}

// Whether going from `start` by `offset` arrives at `end`.
pub spec fn leads_to(start: Point, offset: Point, end: Point) -> Bool {
  start.a + offset.a == end.a
    and start.b + offset.b == end.b
    and start.c + offset.c == end.c
    and start.d + offset.d == end.d
    and start.e + offset.e == end.e
}

// Whether the way from p to q is the same as the way from r to s.
pub spec fn are_parallel(p: Point, q: Point, r: Point, s: Point) -> Bool {
  q.a - p.a == s.a - r.a
    and q.b - p.b == s.b - r.b
    and q.c - p.c == s.c - r.c
    and q.d - p.d == s.d - r.d
    and q.e - p.e == s.e - r.e
}
