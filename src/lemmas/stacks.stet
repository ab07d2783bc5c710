// What shapes give together when they all add or all cut, and how opacity keeps levels in order.
part of picture

// What some shapes give together, if they all add.
pub spec fn added(shapes: [Mesh], sample: Sample) -> Int {
  claim 0 <= result <= opaque

  last = shapes.last() else return 0
  max(added(shapes[..shapes.size - 1], sample), dimmed(shape_opacity(last, sample), last.opacity))
}

// The most that they leave, if they all cut.
pub spec fn left_by_all(shapes: [Mesh], sample: Sample) -> Int {
  claim 0 <= result <= opaque

  last = shapes.last() else return opaque
  min(
    left_by_all(shapes[..shapes.size - 1], sample),
    left_by(shape_opacity(last, sample), last.opacity),
  )
}

// What some shapes give together, if they all add at full opacity.
pub spec fn strongest_of(shapes: [Mesh], sample: Sample) -> Int {
  claim 0 <= result <= opaque

  last = shapes.last() else return 0
  max(strongest_of(shapes[..shapes.size - 1], sample), shape_opacity(last, sample))
}

pub proof fn strongest_is_one_of_them(shapes: [Mesh], sample: Sample) {
  spec strongest = strongest_of(shapes, sample)

  claim every shape in shapes { shape_opacity(shape, sample) <= strongest }
  claim strongest == 0 or any shape in shapes { shape_opacity(shape, sample) == strongest }

  if shapes.size > 0 { strongest_is_one_of_them(shapes[..shapes.size - 1], sample) }
}

pub proof fn full_shapes_add_as_one(shapes: [Mesh], start: Int, end: Int) {
  require 0 <= start <= end <= shapes.size,
    every i in start..end { shapes[i].opacity == full_opacity }

  claim every sample: Sample {
    added(shapes[..end], sample)
      == max(added(shapes[..start], sample), strongest_of(shapes[start..end], sample))
  }

  if start < end { full_shapes_add_as_one(shapes, start, end - 1) }
}

pub proof fn core_is_strongest(opacity: Opacity) {
  claim every level in 0..=Int(opaque) {
    dimmed(level, opacity) <= dimmed(opaque, opacity)
      and left_by(level, opacity) >= left_by(opaque, opacity)
  }
}
