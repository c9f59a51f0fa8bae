// Holds the part of the input that's still needed. Offsets count from the start of the whole input.

must only panic explicitly

import ./options { max_input_size }

// There's always a block to spare after the input, so that it can be read in whole blocks.
pub const spare_size = 64

pub type Buffer {
  room: List<u8> = [],
  pub readonly start: Size = 0,
  pub readonly end: Size = 0,
  pub readonly input: ProofOnly<List<u8>> = proof_only([]),  // All that has ever been added.
}

// Whether it holds the input from `start` on.
pub spec fn Buffer.is_valid(self) -> Bool {
  @start <= @end
    and @end == @input.size
    and @end <= max_input_size
    and (@end == 0 or @end - @start + spare_size <= @room.size)
    and @holds_input()
}

spec fn Buffer.holds_input(self) -> Bool {
  opaque
  @start <= @end <= min(@input.size, @start + @room.size)
    and every at in @start..@end { @room[at - @start] == @input[at] }
}

pub fn Buffer.new() -> Buffer { Buffer {} }

pub inline fn Buffer.bytes(self, start: Int, end: Int) -> [u8] {
  proved require @is_valid() and @start <= start <= end <= @end
  claim result == @input[start..end]

  @room[start - @start..end - @start]
}

// The bytes from `start` on, followed by at least `spare_size` that mean nothing.
pub inline fn Buffer.bytes_and_spare(self, start: Size) -> [u8] {
  proved require @is_valid() and @start <= start <= @end and @end > 0
  claim @end - start + spare_size <= result.size
    and every at in start..@end { result[at - start] == @input[at] }

  @room[start - @start..]
}

// May forget the bytes before `offset`.
pub fn Buffer.release(edit self, offset: Size) {
  proved require @is_valid() and offset <= @end
  claim @is_valid() and @start <= max(offset, old @start)

  // It keeps no more bytes that are finished with than bytes that are needed.
  claim offset - @start <= @end - offset

  // Moving no more bytes than are dropped keeps the total cost linear.
  if offset > @start and offset - @start >= @end - offset {
    @room.copy_items(offset - @start, 0, @end - offset)
    @start = offset
  }
}

// Adds a chunk, which `fill` has to copy in. It's given all the bytes from `start` on.
pub inline fn Buffer.add_by<R>(edit self, chunk: [u8], start: Size, fill: fn(edit [u8]) -> R) -> R {
  @end += chunk.size
  @input = proof_only(@input + chunk)
  @room.grow_to(@end - @start + spare_size, 0)
  fill(edit @room[start - @start..@end - @start])
}

pub fn Buffer.add(edit self, chunk: [u8]) {
  proved require @is_valid() and @end + chunk.size <= max_input_size
  claim @is_valid() and @input == old @input + chunk

  used = @end - @start
  if used + chunk.size + spare_size <= @room.size {
    @room[used..used + chunk.size].copy_from(chunk)
  } else {
    @room.truncate(used)

    // The next chunk comes on top of an unfinished row, which shouldn't make the list double.
    @room.reserve(chunk.size + chunk.size / 8 + spare_size)
    @room.extend(chunk)
    @room.grow_by(spare_size, 0)
  }

  @end += chunk.size
  @input = proof_only(@input + chunk)
}
