// Decides when the index is worth trying. The scanner gives the same records, so only speed depends
// on this.

must only panic explicitly

// The index costs more to start than the scanner does, so it isn't tried on less than this.
const min_window_size = 512

// If damage or a comment stops the index this soon, there's probably more, so the scanner takes
// over for a while.
const min_useful_size = 1024
const pause_size = 16_384

// The index isn't tried on a row before `resume_at`, except on a push.
pub type IndexPolicy { resume_at: Int = 0 }

pub inline fn IndexPolicy.new() -> IndexPolicy { IndexPolicy {} }

// Whether to index a chunk as it's copied. The `held` bytes that are already here would be read
// again, so there mustn't be more of them than the chunk has.
pub inline fn suits_push(held: Int, chunk_size: Size, window_size: Int) -> Bool {
  chunk_size >= max(held, min_window_size) and window_size >= held + min_window_size
}

// Whether to index a window of the bytes that are already here.
pub inline fn IndexPolicy.suits_window(self, start: Int, size: Int) -> Bool {
  size >= min_window_size and start >= @resume_at
}

// Notes that a try at `start` listed that many bytes, and whether the whole window was sound.
pub inline fn IndexPolicy.note_try(edit self, start: Size, listed_size: Size, is_sound: Bool) {
  // Another try at the row that stopped the index would stop there again.
  is_stuck = not is_sound or listed_size == 0
  is_badly_damaged = not is_sound and listed_size < min_useful_size
  @resume_at = start + listed_size + if is_badly_damaged { pause_size } else { Int(is_stuck) }
}
