// A list of whole numbers, each kept in as few bytes as the largest needs.

pub type Width = Int where 0 <= it <= 8

pub fn width_for(largest: Int) -> Width {
  claim 0 <= largest < 1 << (8 * result)

  u64(largest).bit_width().ceil_div(8)
}

pub spec fn number_at(bytes: [u8], at: Int, width: Width) -> Int {
  claim result >= 0

  if 0 <= at <= bytes.size - width { little_endian(bytes[at..at + width]) } else { 0 }
}

// A number is read as 8 bytes, so there have to be that many from its start.
pub inline fn load(bytes: [u8], at: Int, width: Width) -> Int {
  claim result == number_at(bytes, at, width)

  Int(bytes.load_le64(at) & mask(width))
}

// Writes a number, and zeros over what follows it, up to 8 bytes from its start.
pub inline fn store_last(edit bytes: [u8], at: Int, width: Width, number: Int) {
  proved require 0 <= number < 1 << (8 * width)
  claim number_at(bytes, at, width) == number
  claim 0 <= at <= bytes.size - 8 and bytes[..at] == (old bytes)[..at]

  bytes.store_le64(at, u64(number))
}

inline fn mask(width: Width) -> u64 { ((u64(1) << (4 * width)) <<% (4 * width)) -% 1 }

pub type Packed { pub readonly size: Size, width: Width, bytes: List<u8> }

pub fn Packed.zeros(size: Size, largest: Int) -> Packed {
  claim result.size == size

  width = width_for(largest)
  Packed { size, width, bytes: List.filled(size * width + 8, u8(0)) }
}

pub spec fn Packed.number(self, at: Int) -> Int { number_at(@bytes, at * @width, @width) }

pub inline fn Packed.get(self, at: Int) -> Int {
  require 0 <= at < @size
  claim result == @number(at)

  load(@bytes, at * @width, @width)
}

pub inline fn Packed.prefetch(self, at: Int) { @bytes.prefetch(at * @width) }

pub inline fn Packed.set(edit self, at: Int, number: Int) {
  require 0 <= at < @size, 0 <= number, u64(number) <= mask(@width)
  claim @size == old @size and @number(at) == number
  claim every other in 0..@size { other == at or @number(other) == (old self).number(other) }

  store(edit @bytes, at * @width, @width, u64(number))
}

inline fn store(edit bytes: [u8], at: Int, width: Width, number: u64) {
  proved require number <= mask(width)
  claim number_at(bytes, at, width) == number
  claim every k in 0..bytes.size { at <= k < at + width or bytes[k] == (old bytes)[k] }

  others = bytes.load_le64(at) & ~mask(width)
  bytes.store_le64(at, others | number)
}

test "numbers of any width come back, in whatever order they were set" (wide: List<u64>, cut: u8) {
  numbers = wide.map(number => Int((number >> 1) >> (cut % 64)))
  var list = Packed.zeros(numbers.size, numbers.max() else 0)
  for at, number in reverse numbers { list.set(at, number) }
  for at, number in numbers { expect list.get(at) == number }
}
