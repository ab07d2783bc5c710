// Facts of geometry about the picture.
part of picture

proof fn mix_stays_between(u: Int, v: Int, w: Int, a: Int, b: Int, c: Int, mix: Int) {
  require u + v + w != 0, (u >= 0 and v >= 0 and w >= 0) or (u <= 0 and v <= 0 and w <= 0)
  require u * (a - mix) + v * (b - mix) + w * (c - mix) == 0

  claim min(a, min(b, c)) <= mix <= max(a, max(b, c))
}

pub proof fn covered_sample_is_in_box(triangle: Triangle, sample: Sample) {
  require covers(triangle, sample)

  spec a = triangle[0].at
  spec b = triangle[1].at
  spec c = triangle[2].at

  claim area(a, b, c.x, c.y) != 0
  claim min(a.x, min(b.x, c.x)) <= sample.x() <= max(a.x, max(b.x, c.x))
  claim min(a.y, min(b.y, c.y)) <= sample.y() <= max(a.y, max(b.y, c.y))

  (x, y) = (sample.x(), sample.y())
  (u, v, w) = (area(b, c, x, y), area(c, a, x, y), area(a, b, x, y))
  mix_stays_between(u, v, w, a.x, b.x, c.x, x)
  mix_stays_between(u, v, w, a.y, b.y, c.y, y)
}

proof fn missed_panel_is_clear(shape: Mesh, band: Band, at: Int, sample: Sample) {
  require 0 <= at < shape.spokes.size, shape.panel_misses(at, band), band.has(sample)

  spec from = shape.spokes[at]
  spec to = spoke_after(shape.spokes, at)

  claim panel_opacity(from, to, shape.falloff, sample) == 0,
    crossing(from.inner, to.inner, sample) == 0

  prove every triangle in mesh.triangles(from, to) { not covers(triangle, sample) } by {
    covered_sample_is_in_box(triangle, sample)
  }
}

pub proof fn missed_panels_add_nothing(shape: Mesh, band: Band, start: Int, end: Int) {
  require 0 <= start <= end <= shape.spokes.size
  require every at in start..end { shape.panel_misses(at, band) }

  claim every sample: Sample {
    if band.has(sample) {
      feather_opacity(shape, end, sample) == feather_opacity(shape, start, sample)
        and winding(shape, end, sample) == winding(shape, start, sample)
    }
  } by {
    if start < end { missed_panel_is_clear(shape, band, end - 1, sample) }
  }

  if start < end { missed_panels_add_nothing(shape, band, start, end - 1) }
}

pub proof fn missed_shape_is_clear(shape: Mesh, band: Band) {
  require shape.misses(band)

  claim every sample: Sample {
    if band.has(sample) {
      not is_in_core(shape, sample) and shape_opacity(shape, sample) == 0
    }
  }

  missed_panels_add_nothing(shape, band, 0, shape.spokes.size)
}

proof fn edge_beside_sample(from: Point, to: Point, sample: Sample) {
  claim if sample.x() < min(from.x, to.x) { crossing(from, to, sample) == 0 }
  claim if sample.x() > max(from.x, to.x) {
    crossing(from, to, sample) == Int(to.y > sample.y()) - Int(from.y > sample.y())
  }
}

// No edge passes to the left of a sample that's left of them all. Every edge at its height passes
// to the left of one on their right, and those cancel out once the curve has closed.
proof fn panels_beside_sample(
  shape: Mesh,
  band: Band,
  left: Int,
  right: Int,
  panels: Int,
  sample: Sample,
) {
  require shape.lies_between(left, right, shape.spokes.size, band), 1 <= panels <= shape.spokes.size
  require band.has(sample), not (left <= sample.x() <= right)

  spec from = shape.spokes[panels - 1]
  spec to = spoke_after(shape.spokes, panels - 1)

  claim feather_opacity(shape, panels, sample) == 0
  claim winding(shape, panels, sample)
    == if sample.x() < left {
      0
    } else {
      Int(to.inner.y > sample.y()) - Int(shape.spokes[0].inner.y > sample.y())
    }

  if panels > 1 {
    panels_beside_sample(shape, band, left, right, panels - 1, sample)
  }

  if shape.panel_misses(panels - 1, band) {
    missed_panel_is_clear(shape, band, panels - 1, sample)
  } else {
    edge_beside_sample(from.inner, to.inner, sample)
    prove every triangle in mesh.triangles(from, to) { not covers(triangle, sample) } by {
      if covers(triangle, sample) { covered_sample_is_in_box(triangle, sample) }
    }
  }
}

pub proof fn shape_is_clear_beside(shape: Mesh, band: Band, left: Int, right: Int) {
  require shape.lies_between(left, right, shape.spokes.size, band)

  claim every sample: Sample {
    if band.has(sample) and not (left <= sample.x() <= right) { shape_opacity(shape, sample) == 0 }
  } by {
    if shape.spokes.size > 0 {
      panels_beside_sample(shape, band, left, right, shape.spokes.size, sample)
    }
  }
}
