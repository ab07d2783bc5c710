// A set of pixel indexes that's read in runs, so that a large core costs little more than its edge.

pub type PixelSet { words: List<u64> }
  // The last bit stays clear, and so ends the last run.
  claim @words.size > 0, not bit_at(@words, @words.size * 64 - 1)

spec fn bit_of(word: u64, bit: Int) -> Bool { 0 <= bit < 64 and (word >> bit) & 1 == 1 }

spec fn bit_at(words: [u64], at: Int) -> Bool {
  0 <= at < words.size * 64 and bit_of(words[at / 64], at % 64)
}

pub spec fn PixelSet.holds(self, pixel: Int) -> Bool {
  opaque

  claim if result { pixel >= 0 }

  bit_at(@words, pixel)
}

pub spec fn PixelSet.is_empty(self) -> Bool {
  every pixel: Int { not @holds(pixel) }
}

// Has room for the indexes below `size`.
pub fn PixelSet.new(size: Size) -> PixelSet {
  claim result.is_empty()

  PixelSet { words: List.filled(size / 64 + 1, u64(0)) }
}

pub fn PixelSet.has(self, pixel: Size) -> Bool {
  claim result == @holds(pixel)

  (@words[pixel / 64] >> (pixel % 64)) & 1 == 1
}

pub fn PixelSet.add(edit self, pixel: Size) {
  require pixel < @words.size * 64 - 1

  claim every other: Int { @holds(other) == (other == pixel or (old self).holds(other)) }

  @words[pixel / 64] |= u64(1) << (pixel % 64)
}

pub inline fn PixelSet.add_run(edit self, start: Size, end: Size) {
  require start <= end < @words.size * 64

  claim every pixel: Int {
    @holds(pixel) == (start <= pixel < end or (old self).holds(pixel))
  }

  var mask = ~bits_below(start % 64)
  for i in start / 64..end / 64 {
    invariant every bit in 0..64 { bit_of(mask, bit) == (i * 64 + bit >= start) }
    invariant every pixel: Int {
      bit_at(@words, pixel) == (start <= pixel < i * 64 or bit_at(old @words, pixel))
    }

    @words[i] |= mask
    mask = ~u64(0)
  }

  @words[end / 64] |= mask & bits_below(end % 64)
}

pub inline fn PixelSet.remove_run(edit self, start: Size, end: Size) {
  require start <= end < @words.size * 64

  claim every pixel: Int {
    @holds(pixel) == (not (start <= pixel < end) and (old self).holds(pixel))
  }

  var mask = ~bits_below(start % 64)
  for i in start / 64..end / 64 {
    invariant every bit in 0..64 { bit_of(mask, bit) == (i * 64 + bit >= start) }
    invariant every pixel: Int {
      bit_at(@words, pixel) == (not (start <= pixel < i * 64) and bit_at(old @words, pixel))
    }

    @words[i] &= ~mask
    mask = ~u64(0)
  }

  @words[end / 64] &= ~(mask & bits_below(end % 64))
}

pub inline fn PixelSet.add_all(edit self, other: PixelSet) {
  claim every pixel: Int {
    @holds(pixel) == (other.holds(pixel) or (old self).holds(pixel))
  }

  for Run { start, end } in other.runs() {
    invariant every pixel: Int {
      @holds(pixel) == ((pixel < _rest.done and other.holds(pixel)) or (old self).holds(pixel))
    }

    @add_run(start, end)
  }
}

pub inline fn PixelSet.has_run(self, start: Size, end: Size) -> Bool {
  require start <= end

  claim if result {
    every pixel in start..end { @holds(pixel) }
  }

  var mask = ~bits_below(start % 64)
  for i in start / 64..end / 64 {
    invariant every bit in 0..64 { bit_of(mask, bit) == (i * 64 + bit >= start) }
    invariant every pixel in start..i * 64 { bit_at(@words, pixel) }

    if ~@words[i] & mask != 0 { return false }
    mask = ~u64(0)
  }

  ~@words[end / 64] & mask & bits_below(end % 64) == 0
}

fn bits_below(bit: Int) -> u64 {
  claim every other in 0..64 { bit_of(result, other) == (other < bit) }

  (u64(1) << bit) - 1
}

pub fn PixelSet.clear(edit self) {
  claim @is_empty()

  @words.fill(0)
}

// Returns the first index, from `at` on, whose bit equals `is_set`.
inline fn find_bit(words: [u64], at: Size, is_set: Bool) -> Size? {
  claim if result is some(found) {
    at <= found < words.size * 64 and bit_at(words, found) == is_set
  }

  claim every pixel in at..(result else words.size * 64) { bit_at(words, pixel) != is_set }

  var mask = ~bits_below(at % 64)
  for i in at / 64..words.size {
    invariant every bit in 0..64 { bit_of(mask, bit) == (i * 64 + bit >= at) }
    invariant every pixel in at..i * 64 { bit_at(words, pixel) != is_set }

    matches = mask & if is_set { words[i] } else { ~words[i] }
    if matches != 0 { return i * 64 + matches.trailing_zeros() }
    mask = ~u64(0)
  }

  none
}

// The pixels or columns from `start` up to but not including `end`.
pub data Run { start: Size, end: Size }

// The unbroken runs of a set, in order. Those that end by `done` have been given out.
pub type Runs { pub readonly set: read PixelSet, pub readonly done: Size }

pub inline fn PixelSet.runs(self) -> Runs { Runs { set: self, done: 0 } }

pub Runs is Iterator {
  inline fn next(edit self) -> Run? {
    claim @set == old @set
    claim if result is some(Run { start, end }) {
      old @done <= start < end
        and end == @done
        and @set.holds(end - 1)
        and every pixel in old @done..end { @set.holds(pixel) == (pixel >= start) }
    } else {
      @done == old @done and every pixel: Int { pixel < @done or not @set.holds(pixel) }
    }

    start = try find_bit(@set.words, @done, true)
    @done = find_bit(@set.words, start, false) else panic("the last bit is clear")
    Run { start, end: @done }
  }
}

pub spec fn is_in_any(runs: [Run], pixel: Int) -> Bool {
  any run in runs { run.start <= pixel < run.end }
}

// Returns the parts of the runs that lie from `start` up to `end`, and reads no farther.
pub fn PixelSet.runs_within(self, start: Size, end: Size) -> List<Run> {
  claim every run in result { start <= run.start < run.end <= end }
  claim every pixel in start..end { @holds(pixel) == is_in_any(result, pixel) }

  words = @words[..end / 64 + 1]
  var runs = List<Run>(), done = start
  while find_bit(words, done, true) is some(first) and first < end {
    invariant start <= done, every run in runs { start <= run.start < run.end <= min(done, end) }
    invariant every pixel in start..min(done, end) { @holds(pixel) == is_in_any(runs, pixel) }

    done = min(find_bit(words, first, false) else end, end)
    runs.push(Run { start: first, end: done })
  }

  runs
}

test "runs match a list of flags" (runs: List<(u8, u8)>, gaps: List<(u8, u8)>, singles: List<u8>) {
  var set = PixelSet(256), flags = List.filled(256, false)
  for (a, b) in runs {
    expect set.has_run(min(a, b), max(a, b)) == not flags[min(a, b)..max(a, b)].has(false)
    set.add_run(min(a, b), max(a, b))
    flags[min(a, b)..max(a, b)].fill(true)
  }

  for (a, b) in gaps {
    set.remove_run(min(a, b), max(a, b))
    flags[min(a, b)..max(a, b)].fill(false)
  }

  for pixel in singles {
    set.add(pixel)
    flags[pixel] = true
  }

  var visits = List.filled(256, 0)
  for Run { start, end } in set.runs() {
    expect start < end and flags.get(end) != true
    for edit count in visits[start..end] { count += 1 }
  }

  expect visits == flags.map(flag => Int(flag))
  expect List.filled_by(256, pixel => set.has(pixel)) == flags
}

test "the runs within a range have just its pixels" (runs: List<(u8, u8)>, ends: (u8, u8)) {
  var set = PixelSet(256)
  for (a, b) in runs { set.add_run(min(a, b), max(a, b)) }
  (start, end) = (Int(min(ends.0, ends.1)), Int(max(ends.0, ends.1)))
  found = set.runs_within(start, end)
  for pixel in 0..256 {
    expect found.count(run => run.start <= pixel < run.end)
      == Int(start <= pixel < end and set.has(pixel))
  }
}
