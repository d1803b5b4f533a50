// Keeps track of how pieces are joined, so that nothing leads from the front of one to its back.

import graph { UnionFind }

// The front or the back of a piece.
pub data Facing { piece: Size, is_back: Bool }

pub fn Facing.front(piece: Size) -> Facing { Facing { piece, is_back: false } }
pub fn Facing.back(piece: Size) -> Facing { Facing { piece, is_back: true } }

pub fn Facing.opposite(self) -> Facing { Facing { ..self, is_back: not @is_back } }

// Numbers the facings of the first n pieces from 0 to 2n - 1, as a UnionFind needs.
pub fn Facing.number(self) -> Size { 2 * @piece + Int(@is_back) }

// This gives out its own ids, so that it stays small when it meets just a few of many pieces.
pub type Facings { ids: Map<Facing, Size>, sets: UnionFind }

pub fn Facings.new() -> Facings { Facings { ids: Map(), sets: UnionFind() } }

// Whether these can all be on one side of a surface that has two.
pub fn Facings.can_join(edit self, facings: [Facing]) -> Bool {
  joined = Set.of(facings.map(facing => @set_of(facing)))
  not facings.any(facing => joined.has(@set_of(facing.opposite())))
}

pub fn Facings.join(edit self, facings: [Facing]) {
  for facing in facings {
    @unite(facings[0], facing)
    @unite(facings[0].opposite(), facing.opposite())
  }
}

fn Facings.unite(edit self, one: Facing, other: Facing) {
  (first, second) = (@set_of(one), @set_of(other))
  _ = @sets.union(first, second)
}

fn Facings.set_of(edit self, facing: Facing) -> Size {
  @sets.find(@ids.get_or_insert(facing, @ids.size))
}
