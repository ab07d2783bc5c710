// Why a triangle's planes and fences give each sample just what `triangle_opacity` says.
part of feather

spec fn Plane.at(self, sample: Sample) -> Int {
  opaque
  @origin + @per_x * (sample.x() - half_pixel) + @per_y * (sample.y() - half_pixel)
}

spec fn Plane.change(self, k: Int) -> Int {
  opaque

  require 0 <= k < samples_per_pixel
  claim result.abs() <= 1 << 37

  @per_x * offsets_x[k] + @per_y * offsets_y[k]
}

spec fn Plane.is_edge(self) -> Bool {
  @per_x.abs() <= 2 * max_units and @per_y.abs() <= 2 * max_units and @origin.abs() <= 3 << 50
}

spec fn is_in_picture(sample: Sample) -> Bool {
  0 <= sample.column <= u16.max_value()
    and 0 <= sample.row <= u16.max_value()
    and 0 <= sample.k < samples_per_pixel
}

spec fn Fence.admits(self, sample: Sample) -> Bool {
  opaque
  is_in_picture(sample)
    and @left + @per_row * F64(sample.row) <= F64(sample.column) - 0.01
    and @right + @per_row * F64(sample.row) >= F64(sample.column) + 0.01
}

proof fn fence_is_wide_enough(edge: Plane, sample: Sample) {
  require edge.is_edge()

  spec highest = edge.origin + (edge.per_x.abs() + edge.per_y.abs()) * half_pixel
  spec scale = -1.0 / F64(edge.per_x)

  claim if is_in_picture(sample) and edge.at(sample) >= 0 and edge.per_x != 0 {
    line = F64(highest) * scale / 256.0 + F64(edge.per_y) * scale * F64(sample.row)
    if edge.per_x > 0 {
      line <= F64(sample.column) - 0.01
    } else {
      line >= F64(sample.column) + 0.01
    }
  }

  claim if is_in_picture(sample) and edge.per_x != 0 {
    (F64(edge.per_y) * scale * F64(sample.row)).abs() <= 1e20
  }

  if is_in_picture(sample) and edge.at(sample) >= 0 and edge.per_x != 0 {
    rounding_is_within_margin(highest, edge.per_x, edge.per_y, sample.column, sample.row)
  }
}

proof fn rounding_is_within_margin(
  highest: Int,
  per_x: Slope,
  per_y: Slope,
  column: Line,
  row: Line,
) {
  require per_x != 0, -(1 << 52) <= highest <= 1 << 52
  require highest + 256 * per_y * row + 256 * per_x * column >= 8 * (per_x.abs() + per_y.abs())

  spec scale = -1.0 / F64(per_x)
  spec line = F64(highest) * scale / 256.0 + F64(per_y) * scale * F64(row)

  claim if per_x > 0 { line <= F64(column) - 0.01 }
  claim if per_x < 0 { line >= F64(column) + 0.01 } by {
    (h, x, y) = (F64(highest), F64(per_x), F64(per_y))
    prove -1e9 <= x <= -1.0
    prove h + 256.0 * y * F64(row) + 256.0 * x * F64(column) >= 6.0 * (y.abs() - x)
    cases per_y >= 0
  }
}

const max_area = 4 * max_units * max_units

spec fn area_of(triangle: Triangle) -> Int {
  claim result.abs() <= max_area

  (a, b, c) = (triangle[0].at, triangle[1].at, triangle[2].at)
  prove (a.x * (b.y - c.y)).abs() <= max_units * (b.y - c.y).abs()
  prove (b.x * (c.y - a.y)).abs() <= max_units * (c.y - a.y).abs()
  prove (c.x * (a.y - b.y)).abs() <= max_units * (a.y - b.y).abs()
  picture.area(a, b, c.x, c.y)
}

// Whether three weights tell if a sample is covered, and `level` is then its place on the ramp.
spec fn weighs(triangle: Triangle, u: Int, v: Int, w: Int, level: Int, sample: Sample) -> Bool {
  opaque
  whole = area_of(triangle).abs() * inner_level
  covers(triangle, sample) == (u >= 0 and v >= 0 and w >= 0)
    and (not covers(triangle, sample)
      or (0 <= level <= whole and every falloff: Falloff {
        triangle_opacity(triangle, falloff, sample) == ramp_opacity(level, whole, falloff)
      }))
}

proof fn areas_are_weights(triangle: Triangle, b: mesh.Corner, c: mesh.Corner, sample: Sample) {
  require area_of(triangle) != 0
  require (b, c)
    == if area_of(triangle) < 0 { (triangle[2], triangle[1]) } else { (triangle[1], triangle[2]) }

  spec a = triangle[0]
  spec u = picture.area(b.at, c.at, sample.x(), sample.y())
  spec v = picture.area(c.at, a.at, sample.x(), sample.y())
  spec w = picture.area(a.at, b.at, sample.x(), sample.y())

  claim weighs(triangle, u, v, w, u * a.level + v * b.level + w * c.level, sample)

  prove u + v + w == area_of(triangle).abs()
  prove covers(triangle, sample) == (u >= 0 and v >= 0 and w >= 0)
}

spec fn Shader.is_ready(self) -> Bool {
  @edges[0].is_edge()
    and @edges[1].is_edge()
    and @edges[2].is_edge()
    and 0.0 <= @scale <= 1.0
    and every k in 0..samples_per_pixel {
      @changes[0][k] == @edges[0].change(k)
        and @changes[1][k] == @edges[1].change(k)
        and @changes[2][k] == @edges[2].change(k)
        and identical(@level_changes[k], F64(half_spacing * @level.change(k)))
    }
}

spec fn Shader.is_for(self, triangle: Triangle) -> Bool {
  opaque
  identical(@scale, 1.0 / F32(area_of(triangle).abs() * inner_level)) and every sample: Sample {
    weighs(
      triangle,
      @edges[0].at(sample),
      @edges[1].at(sample),
      @edges[2].at(sample),
      @level.at(sample),
      sample,
    )
  }
}

spec fn Shader.gives(self, shaded: Int, falloff: Falloff, sample: Sample) -> Bool {
  opaque
  level = @level.at(sample)
  if @edges[0].at(sample) < 0 or @edges[1].at(sample) < 0 or @edges[2].at(sample) < 0 {
    return shaded == 0
  }

  not (0 <= level <= inner_level * max_area) or shaded == opacity(F32(F64(level)) * @scale, falloff)
}

proof fn sum_is_exact(center: Int, change: Int, scale: F32, falloff: Falloff) {
  claim if 0 <= center + change <= inner_level * max_area
      and change.abs() <= 1 << 40
      and 0.0 <= scale <= 1.0 {
    opacity(F32(F64(center) + F64(change)) * scale, falloff)
      == opacity(F32(F64(center + change)) * scale, falloff)
  }
}

proof fn shader_is_right(shader: Shader, triangle: Triangle, falloff: Falloff, sample: Sample) {
  require shader.is_for(triangle)

  claim if covers(triangle, sample) {
    shader.edges[0].at(sample) >= 0
      and shader.edges[1].at(sample) >= 0
      and shader.edges[2].at(sample) >= 0
  }

  claim every shaded: u16 {
    if shader.gives(shaded, falloff, sample) {
      shaded == triangle_opacity(triangle, falloff, sample)
    }
  }

  prove weighs(
    triangle,
    shader.edges[0].at(sample),
    shader.edges[1].at(sample),
    shader.edges[2].at(sample),
    shader.level.at(sample),
    sample,
  )
}
