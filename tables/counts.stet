// How many entries each stream has had.
//
// A quiet stream's count is seldom in the cache. So an entry only asks for it to be fetched, and
// waits in a short queue. It's added a few entries later, when the count has arrived.

const queue_size = 8

pub type Counts {
  totals: List<Int> = [],
  // Each stream's count at its last checkpoint. Comparing with this tells which are idle, at no
  // cost to an entry. It stays empty until the first checkpoint.
  checkpoints: List<Int> = [],
  queue: [u32?; queue_size] = [none; queue_size],
  oldest: Int where 0 <= it < queue_size = 0,
}
  claim every waiting in @queue {
    if waiting is some(stream) { stream < @totals.size }
  }
  claim @checkpoints.size <= @totals.size

pub fn Counts.new() -> Counts { Counts {} }

pub fn Counts.stream_count(self) -> Size { @totals.size }

// A stream that doesn't exist yet has had no entries.
pub spec fn Counts.exact(self, stream: Int) -> Int {
  (@totals.get(stream) else 0) + @queue.count(waiting => waiting is some(own) and own == stream)
}

// How many entries a stream has had since its last checkpoint.
pub spec fn Counts.recent(self, stream: Int) -> Int {
  @exact(stream) - (@checkpoints.get(stream) else 0)
}

pub fn Counts.get(self, stream: u32) -> Int {
  claim result == @exact(stream)

  @totals[stream] + @queue.count(waiting => waiting == stream)
}

pub fn Counts.add_stream(edit self) { @totals.push(0) }

pub inline fn Counts.add_entry(edit self, stream: u32) {
  require stream < @totals.size
  claim never allocates

  @totals.prefetch(stream)
  if replace(edit @queue[@oldest], stream) is some(arrived) { @totals[arrived] += 1 }
  @oldest = (@oldest + 1) % queue_size
}

// Whether a stream has had no entry since its last checkpoint.
pub fn Counts.is_idle(self, stream: u32) -> Bool {
  claim result == (@recent(stream) == 0)

  @get(stream) == (@checkpoints.get(stream) else 0)
}

pub fn Counts.checkpoint(edit self, stream: u32) {
  claim @stream_count() == (old self).stream_count()
  claim every number: Int {
    @exact(number) == (old self).exact(number)
      and @recent(number) == if number == stream { 0 } else { (old self).recent(number) }
  }

  @checkpoints.grow_to(@totals.size, 0)
  @checkpoints[stream] = @get(stream)
}

// Starts a stream's count afresh. Its total goes below 0 to cancel any entries that are queued.
pub fn Counts.clear(edit self, stream: u32) {
  claim @stream_count() == (old self).stream_count()
  claim every number: Int {
    @exact(number) == (if number == stream { 0 } else { (old self).exact(number) })
      and @recent(number) == if number == stream { 0 } else { (old self).recent(number) }
  }

  @totals[stream] -= @get(stream)
  @checkpoint(stream)
}
