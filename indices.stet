// The widths that an index can have, and lists of each.

// A width's marker is its largest number, which is never used for a vertex.
pub table Width | bytes: Int | marker: u32 {
  bits8         | 1          | 0xff
  bits16        | 2          | 0xffff
  bits32        | 4          | 0xffff_ffff
}

// Returns the narrowest width, from `least` up, whose marker is above `largest_vertex`.
pub fn narrowest_width(largest_vertex: u32, least: Width = :bits8) -> Width? {
  claim (result is none) == (largest_vertex == 4_294_967_295)
  claim if result is some(width) {
    every other: Width {
      (other.bytes >= least.bytes and largest_vertex < 256.power(other.bytes) - 1)
        == (other.bytes >= width.bytes)
    }
  }

  Width.all.first_where(width => width.bytes >= least.bytes and largest_vertex < width.marker)
}

// The types that an index can have: u8, u16 and u32.
pub trait IndexType: Plain + Equal + Ordered {
  const width: Width
  pure widen(self) -> u32

  // Keeps the low bits. Vector code narrows whole rows, whose unused lanes may not fit.
  pure narrow(vertex: u32) -> Self

  // Keeps the low bits too. Those of a sum only depend on those of its parts.
  pure plus(self, other: Self) -> Self
  indices_of(take numbers: List<Self>) -> Indices
}

pub u8 is IndexType {
  width = :bits8
  fn widen(self) -> u32 { self }
  fn narrow(vertex: u32) -> u8 { u8.wrap(vertex) }
  fn plus(self, other: u8) -> u8 { self +% other }
  fn indices_of(take numbers: List<u8>) -> Indices { :bits8(numbers) }
}

pub u16 is IndexType {
  width = :bits16
  fn widen(self) -> u32 { self }
  fn narrow(vertex: u32) -> u16 { u16.wrap(vertex) }
  fn plus(self, other: u16) -> u16 { self +% other }
  fn indices_of(take numbers: List<u16>) -> Indices { :bits16(numbers) }
}

pub u32 is IndexType {
  width = :bits32
  fn widen(self) -> u32 { self }
  fn narrow(vertex: u32) -> u32 { vertex }
  fn plus(self, other: u32) -> u32 { self +% other }
  fn indices_of(take numbers: List<u32>) -> Indices { :bits32(numbers) }
}

pub spec fn widened<T: IndexType>(numbers: [T]) -> [u32] { numbers.map(number => number.widen()) }

// The claims read an input and an output through `widen`, so they'd share a mistake in it.
pub proof fn widening_keeps_numbers(a: u8, b: u16, c: u32) {
  claim a.widen() == a, b.widen() == b, c.widen() == c
}

// The low bits of an index with a base added.
pub inline fn low_sum<T: IndexType>(index: u32, base: u32) -> T {
  T.narrow(index).plus(T.narrow(base))
}

pub spec fn narrowed<T: IndexType>(vertices: [u32], base: u32) -> [T] {
  vertices.map(vertex => low_sum<T>(vertex, base))
}

// A list of vertex numbers.
pub type Indices = bits8(List<u8>) | bits16(List<u16>) | bits32(List<u32>)

pub fn Indices.width(self) -> Width {
  claim never panics
  claim result.bytes == match self {
    :bits8(_) => 1
    :bits16(_) => 2
    :bits32(_) => 4
  }

  match self {
    :bits8(_) => :bits8
    :bits16(_) => :bits16
    :bits32(_) => :bits32
  }
}

pub spec fn Indices.numbers(self) -> [u32] {
  match self {
    :bits8(numbers) => widened(numbers)
    :bits16(numbers) => widened(numbers)
    :bits32(numbers) => widened(numbers)
  }
}

// Returns a copy with 32 bits for each number, for code that would rather not handle three widths.
pub fn Indices.to_u32(self) -> List<u32> {
  claim never panics
  claim result == @numbers()

  match self {
    :bits8(numbers) => numbers.map(u32)
    :bits16(numbers) => numbers.map(u32)
    :bits32(numbers) => numbers
  }
}

// Returns the contents of a little-endian index buffer of this width.
pub fn Indices.le_bytes(self) -> List<u8> {
  spec size = @width().bytes
  claim never panics
  claim result.size == size * @numbers().size
  claim every k, number in @numbers() { little_endian(result[size * k..size * k + size]) == number }

  var bytes = List<u8>()
  match self {
    :bits8(numbers) => bytes.extend(numbers)
    :bits16(numbers) => bytes.put_le16s(numbers, number => number)
    :bits32(numbers) => bytes.put_le32s(numbers, number => number)
  }

  bytes
}
