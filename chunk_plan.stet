// How large a writer's chunks are.
//
// Each call of `work` writes to small chunks at first. They start at the thread's demand, and
// double up to nearly 48 KB. Once the call has written 1 MB, its chunks have 2 MB. Only a small
// chunk is carried over to the next call, which may have to copy it and pay for it.

const smallest_chunk = 1 << 10

// Two of these and a buffer's piles have to fit in the 128 KB that README.md allows for each call.
// It's just under 48 KB, since an isolated task's heap takes up to a fifth more for exactly that.
const largest_small_chunk = (48 << 10) - 128

// Large chunks are quicker to write and to walk. Also, Stet's allocator keeps smaller ones in a
// cache for each thread, which holds on to memory that the others could use.
pub const largest_chunk = 2 << 20
const small_bytes_in_call = 1 << 20

pub type ChunkPlan {
  next_small_size: Int where 0 <= it <= largest_small_chunk = smallest_chunk,
  // What this call has written to the chunks that it has finished.
  written: Int = 0,
  // What earlier calls wrote to the current chunk, which is then a small one.
  carried: u16 = 0,
  is_first_call: Bool = true,
}

// Returns the plan for a new batch.
pub fn ChunkPlan.new(demand: Size) -> ChunkPlan {
  ChunkPlan { next_small_size: demand.clamp(smallest_chunk, largest_small_chunk) }
}

pub fn is_small(chunk_limit: Size) -> Bool { chunk_limit <= largest_small_chunk }

// Starts the next call of `work`, in a chunk that already has `carried` bytes.
pub fn ChunkPlan.start_call(edit self, carried: u16) {
  (@written, @carried, @is_first_call) = (0, carried, false)
}

// Whether a finished chunk should give back its unused end, which means copying the rest. Any call
// may leave chunks part empty, but the first call's are too few to be worth that.
pub fn ChunkPlan.should_trim(self, size: Size, chunk_limit: Size) -> Bool {
  not @is_first_call and chunk_limit - size > size / 16
}

// Counts a chunk that was finished with `size` bytes in it.
pub fn ChunkPlan.finish_chunk(edit self, size: Size) {
  @written += size - @carried
  @carried = 0
}

// Returns the size of the next chunk, which has to have room for `needed` bytes.
pub fn ChunkPlan.start_chunk(edit self, needed: Size) -> Size {
  size = if @written < small_bytes_in_call { max(@next_small_size, needed) } else { largest_chunk }
  @next_small_size = min(2 * size, largest_small_chunk)
  size
}

// Whether this is an earlier plan, once it has counted a chunk that was finished with `size` bytes.
pub spec fn ChunkPlan.has_counted(self, size: Int, earlier: ChunkPlan) -> Bool {
  @written == earlier.written + size - earlier.carried
    and (@carried, @next_small_size) == (0, earlier.next_small_size)
}

// Whether `size` is what an earlier plan calls for, and this is the plan after it. The numbers are
// restated, so that a slip in the constants can't change the claims too. 49,024 is the largest
// small chunk, which is 48 KB less 128 bytes.
pub spec fn ChunkPlan.has_chosen(self, size: Int, needed: Int, earlier: ChunkPlan) -> Bool {
  size == (if @written < 1 << 20 { max(earlier.next_small_size, needed) } else { 2 << 20 })
    and size <= 2 << 20
    and @next_small_size == min(2 * size, 49_024)
    and (@written, @carried) == (earlier.written, earlier.carried)
}
