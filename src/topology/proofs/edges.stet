// What the claims on Edges mean for the methods that read it.

part of edges

// Whether each edge has the sides of exactly the faces that meet there, and each side is in the one
// edge that has its ends.
pub spec fn Edges.is_exact(self) -> Bool {
  (every edge in 0..@count() { @is_edge(edge) })
    and (every face in 0..@faces.size {
      every corner in 0..3 { @has_side_of(face, corner) }
    })
    and (every a: Size {
      every b: Size {
        if faces_at(@faces, a, b).size > 0 {
          any edge in 0..@count() { @ends(edge) == (min(a, b), max(a, b)) }
        }
      }
    })
    and every edge in 0..@count() {
      every other in 0..edge { @ends(other) != @ends(edge) }
    }
}

spec fn Edges.is_edge(self, edge: Size) -> Bool {
  edge < @count()
    and @sides_of(edge).size > 0
    and @ends(edge).0 < @ends(edge).1
    and @sides_of(edge).map(side => Int(side.face))
      == faces_at(@faces, @ends(edge).0, @ends(edge).1)
    and every side in @sides_of(edge) {
      side.is_of(@faces) and side.ends() == @ends(edge) and @around(side.face)[side.corner] == edge
    }
}

spec fn Edges.has_side_of(self, face: Int, corner: Int) -> Bool {
  0 <= face < @faces.size
    and 0 <= corner < 3
    and @around(face)[corner] < @count()
    and has_side(@sides_of(@around(face)[corner]), face, corner)
}

pub proof fn are_exact(edges: Edges) {
  claim edges.is_exact()

  prove every edge in 0..edges.count() { edges.is_edge(edge) } by {
    edge_has_its_faces(edges, edge)
  }

  prove every face in 0..edges.faces.size {
    every corner in 0..3 { edges.has_side_of(face, corner) }
  }

  prove every a: Size {
    every b: Size {
      if faces_at(edges.faces, a, b).size > 0 {
        any edge in 0..edges.count() { edges.ends(edge) == (min(a, b), max(a, b)) }
      }
    }
  } by {
    spec face = faces_at(edges.faces, a, b)[0]
    prove edges.has_side_of(face, 0) and edges.has_side_of(face, 1) and edges.has_side_of(face, 2)
  }
}

// The edges around a face go from each of its corners to the next.
pub proof fn join_the_corners(edges: Edges, id: Size) {
  require id < edges.faces.size

  spec face = edges.faces[id]
  claim every corner, edge in edges.around(id) {
    edge < edges.count()
      and edges.ends(edge)
        == (min(face[corner], face[(corner + 1) % 3]), max(face[corner], face[(corner + 1) % 3]))
  }

  are_exact(edges)
  prove every corner, edge in edges.around(id) {
    edges.has_side_of(id, corner) and edges.is_edge(edge)
  }
}

proof fn edge_has_its_faces(edges: Edges, edge: Size) {
  require edge < edges.count()
  claim edges.is_edge(edge)

  spec ids = edges.sides_of(edge).map(side => Int(side.face))
  spec (low, high) = edges.ends(edge)

  mesh.are_faces_at(ids, edges.faces, low, high)
}
