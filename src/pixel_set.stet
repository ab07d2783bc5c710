// A set of pixel indexes that's read in runs, so that a large core costs little more than its edge.

pub type PixelSet { words: List<u64> }

// Holds the indexes below `size`. The bit after them stays clear, and so ends the last run.
pub fn PixelSet.new(size: Size) -> PixelSet {
  PixelSet { words: List.filled(size / 64 + 1, u64(0)) }
}

pub fn PixelSet.has(self, pixel: Size) -> Bool { (@words[pixel / 64] >> (pixel % 64)) & 1 == 1 }

pub fn PixelSet.add(edit self, pixel: Size) { @words[pixel / 64] |= u64(1) << (pixel % 64) }

pub inline fn PixelSet.add_run(edit self, start: Size, end: Size) {
  require start <= end

  var mask = ~bits_below(start % 64)
  for i in start / 64..end / 64 {
    @words[i] |= mask
    mask = ~u64(0)
  }

  @words[end / 64] |= mask & bits_below(end % 64)
}

pub inline fn PixelSet.has_run(self, start: Size, end: Size) -> Bool {
  require start <= end

  var mask = ~bits_below(start % 64)
  for i in start / 64..end / 64 {
    if ~@words[i] & mask != 0 { return false }
    mask = ~u64(0)
  }

  ~@words[end / 64] & mask & bits_below(end % 64) == 0
}

fn bits_below(bit: Int) -> u64 { (u64(1) << bit) - 1 }

pub fn PixelSet.clear(edit self) { @words.fill(0) }

// Calls `visit` with the start and the end of each unbroken run, in order.
pub inline fn PixelSet.each_run(self, visit: fn(Size, Size)) {
  var start: Size = 0, carry = u64(0)
  for i, word in @words {
    var changes = word ^ ((word <<% 1) | carry)
    carry = word >> 63
    while changes != 0 {
      bit = changes.trailing_zeros()
      if (word >> bit) & 1 == 1 { start = i * 64 + bit } else { visit(start, i * 64 + bit) }
      changes &= changes - 1
    }
  }
}

test "runs match a list of flags" (runs: List<(u8, u8)>, singles: List<u8>) {
  var set = PixelSet(256), flags = List.filled(256, false)
  for (a, b) in runs {
    expect set.has_run(min(a, b), max(a, b)) == not flags[min(a, b)..max(a, b)].has(false)
    set.add_run(min(a, b), max(a, b))
    flags[min(a, b)..max(a, b)].fill(true)
  }

  for pixel in singles {
    set.add(pixel)
    flags[pixel] = true
  }

  var visits = List.filled(256, 0)
  set.each_run((start, end) => {
    expect start < end and flags.get(end) != true
    for edit count in visits[start..end] { count += 1 }
  })

  expect visits == flags.map(flag => Int(flag))
  expect List.filled_by(256, pixel => set.has(pixel)) == flags
}
