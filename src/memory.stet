// Says how much of the process's memory may go to things other than the chunks that are arriving.
// The listener stops reading those when about two thirds of it is in use.
import runtime

// A run is kept in memory unless it's dropped. One with 256 huge shards takes nearly half of this,
// and twice as much while it has packed files that aren't published.
const memory_per_run = 16 << 10

pub fn room_for_runs() -> Int {
  (runtime.read(:memory_limit) else Int.max_value()) / memory_per_run
}

// A list that grows can double its memory, so this is true well before the listener stops.
pub fn is_short() -> Bool {
  runtime.read(:memory_limit) is some(limit)
    and runtime.read(:memory) is some(used)
    and used > limit / 3
}
