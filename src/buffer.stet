// Holds the part of the input that's still needed. Offsets count from the start of the whole input.

// There's always a block to spare after the input, so that it can be read in whole blocks.
pub const spare_size = 64

pub type Buffer { room: List<u8> = [], pub readonly start: Size = 0, pub readonly end: Size = 0 }

pub fn Buffer.new() -> Buffer { Buffer {} }

pub inline fn Buffer.bytes(self, start: Int, end: Int) -> [u8] {
  @room[start - @start..end - @start]
}

// The bytes from `start` on, followed by at least `spare_size` that mean nothing.
pub inline fn Buffer.bytes_and_spare(self, start: Size) -> [u8] { @room[start - @start..] }

// May forget the bytes before `offset`.
pub fn Buffer.release(edit self, offset: Size) {
  // Moving no more bytes than are dropped keeps the total cost linear.
  if offset > @start and offset - @start >= @end - offset {
    @room.copy_items(offset - @start, 0, @end - offset)
    @start = offset
  }
}

// Adds `size` bytes, which `fill` has to write. It's given all the bytes from `start` on.
pub inline fn Buffer.add_by<R>(edit self, size: Size, start: Size, fill: fn(edit [u8]) -> R) -> R {
  @end += size
  @room.grow_to(@end - @start + spare_size, 0)
  fill(edit @room[start - @start..@end - @start])
}

pub fn Buffer.add(edit self, chunk: [u8]) {
  used = @end - @start
  if used + chunk.size + spare_size <= @room.size {
    @room[used..used + chunk.size].copy_from(chunk)
  } else {
    @room.truncate(used)

    // The next chunk comes on top of an unfinished row, which shouldn't make the list double.
    @room.reserve(chunk.size + chunk.size / 8 + spare_size)
    @room.extend(chunk)
    @room.grow_by(spare_size, 0)
  }

  @end += chunk.size
}
