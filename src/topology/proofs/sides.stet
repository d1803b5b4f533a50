// What the counting sort counts.

part of sides

// Sides are numbered in the order of their faces and corners.
spec fn Side.number(self) -> Int { 3 * @face + @corner }

// The lower vertex of the side with this number.
spec fn low_of(faces: [Face], number: Int) -> Int {
  opaque

  claim result >= 0

  face = faces.get(number / 3) else return 0
  if number < 0 { 0 } else { min(face[number % 3], face[(number % 3 + 1) % 3]) }
}

// How many of the first `count` sides have this lower vertex.
spec fn count_low(faces: [Face], vertex: Int, count: Int) -> Int {
  claim result >= 0

  if count <= 0 {
    0
  } else {
    count_low(faces, vertex, count - 1) + Int(low_of(faces, count - 1) == vertex)
  }
}

proof fn count_low_grows(faces: [Face], vertex: Int, fewer: Int, more: Int) {
  about count_low(faces, vertex, fewer), count_low(faces, vertex, more)
  claim if 0 <= fewer < more {
    count_low(faces, vertex, fewer) + Int(low_of(faces, fewer) == vertex)
      <= count_low(faces, vertex, more)
  }
}
