// Builds the canonical Huffman codes that DEFLATE uses (RFC 1951, section 3.2.2).

const max_length = 15

// `bits` has the code's first bit lowest, as it's written. A length of 0 means no code.
pub data Code { bits: u16, length: Int where 0 <= it <= max_length }

// Returns a code for each symbol, given how often each occurs.
pub fn codes_for(counts: [u32]) -> List<Code> {
  require 2 <= counts.size <= 1 << max_length

  // The codes have to use every bit pattern, which takes two of them even if fewer symbols occur.
  var weights = copy counts
  for symbol in 0..2 {
    if weights.count(weight => weight > 0) < 2 { weights[symbol] = max(weights[symbol], 1) }
  }

  // Evening out the counts makes the tree shallower, at a small cost in compression.
  var lengths = depths(weights)
  while lengths.any(length => length > max_length) {
    for edit weight in weights { weight -= weight / 2 }
    lengths = depths(weights)
  }

  var codes = List.filled(counts.size, Code { bits: 0, length: 0 }), next = 0
  for length in 1..=max_length {
    for symbol in 0..counts.size {
      if lengths[symbol] != length { continue }
      codes[symbol] = Code { bits: u16(next).reverse_bits() >> (16 - length), length }
      next += 1
    }

    next *= 2
  }

  codes
}

// Returns each symbol's depth in a Huffman tree.
fn depths(weights: [u32]) -> List<Int> {
  var trees = Heap<(Int, Int)>(), parents = List<Int?>()
  for symbol, weight in weights {
    parents.push(none)
    if weight > 0 { trees.push((weight, symbol), is_lighter) }
  }

  while trees.pop(is_lighter) is some((weight, node)) {
    (other_weight, other) = trees.pop(is_lighter) else break
    parents[node] = parents.size
    parents[other] = parents.size
    trees.push((weight + other_weight, parents.size), is_lighter)
    parents.push(none)
  }

  var depth = List.filled(parents.size, 0)
  for node, parent in reverse parents {
    if parent is some(above) { depth[node] = depth[above] + 1 }
  }

  depth[..weights.size]
}

fn is_lighter(a: (Int, Int), b: (Int, Int)) -> Bool { a < b }

test "the example in RFC 1951" {
  codes = codes_for([2, 2, 2, 2, 2, 4, 1, 1])
  expect codes.map(code => code.length) == [3, 3, 3, 3, 3, 2, 4, 4]
  expect codes.map(code => code.bits) == [0b010, 0b110, 0b001, 0b101, 0b011, 0b00, 0b0111, 0b1111]
}

// Decoders refuse a set of codes that leaves some bit patterns unused.
test "the codes use every bit pattern, however few or uneven the counts are" (counts: List<u32>) {
  all_counts = counts + each(List.filled_by(each(2, 30), i => u32(1) << i), [0, 0], [0, 1], [1, 0])
  codes = codes_for(all_counts)
  expect codes.sum(code => if code.length > 0 { 1 << (15 - code.length) } else { 0 }) == 1 << 15

  // Each symbol that occurs has a code. Another only gets one if it takes that to make two.
  for symbol, count in all_counts { expect count == 0 or codes[symbol].length > 0 }
  expect codes.count(code => code.length > 0) == max(all_counts.count(count => count > 0), 2)
}
