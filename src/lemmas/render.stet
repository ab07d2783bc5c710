// Why the film of a band's instants develops to the picture's levels.
part of render

spec data Pixel { column: Int, row: Int }

spec fn Pixel.is_in(self, band: Band) -> Bool {
  0 <= @column < band.width and band.top <= @row < band.bottom
}

spec fn Pixel.index(self, band: Band) -> Int { band.row_start(@row) + @column }

spec fn has_band(levels: [u16], meshes: Meshes, band: Band) -> Bool {
  opaque
  every row in Int(band.top)..band.bottom {
    start = band.row_start(row)
    start + band.width <= levels.size
      and is_row_of(meshes, band.width, row, levels[start..start + band.width])
  }
}

spec fn is_drawn(drawn: Layer, shapes: [Mesh], band: Band) -> Bool {
  every sample: Sample {
    if band.has(sample) { drawn.shows(band, sample) == stacked(shapes, sample) }
  }
}

spec fn has_added(sums: Film, backdrop: Layer, meshes: Meshes, instants: Int, band: Band) -> Bool {
  opaque
  0 <= instants <= meshes.instants and every pixel: Pixel {
    if pixel.is_in(band) { has_total(sums, backdrop, meshes, instants, band, pixel) }
  }
}

spec fn has_total(
  sums: Film,
  backdrop: Layer,
  meshes: Meshes,
  instants: Int,
  band: Band,
  pixel: Pixel,
) -> Bool {
  opaque

  require 0 <= instants <= meshes.instants

  instants * backdrop.total(pixel.index(band)) + sums.rise(backdrop, pixel.index(band))
    == picture.total(meshes, instants, pixel.column, pixel.row)
}

proof fn nothing_is_added(sums: Film, backdrop: Layer, meshes: Meshes, band: Band) {
  require sums.is_blank()

  claim has_added(sums, backdrop, meshes, 0, band)
}

proof fn steps_give_instant(
  groups: [Group],
  backdrop: Layer,
  steps: [Step],
  meshes: Meshes,
  at: Int,
  band: Band,
) {
  require 0 <= at < meshes.instants, stand_for(groups, meshes, meshes.tracks.size)
  require make_up(groups, backdrop, steps, band)

  claim every sample: Sample {
    if band.has(sample) {
      max(backdrop.shows(band, sample), replayed(steps, at, band, sample))
        == stacked(meshes.at(at), sample)
    }
  }
}

proof fn missed_instant_adds_nothing(
  sums: Film,
  backdrop: Layer,
  meshes: Meshes,
  at: Int,
  band: Band,
) {
  require 0 <= at < meshes.instants, has_added(sums, backdrop, meshes, at, band)
  require is_drawn(backdrop, meshes.at(at), band)

  claim has_added(sums, backdrop, meshes, at + 1, band)

  prove every pixel: Pixel {
    if pixel.is_in(band) { has_total(sums, backdrop, meshes, at + 1, band, pixel) }
  } by {
    prove picture.instant_total(meshes.at(at), pixel.column, pixel.row)
      == backdrop.total(pixel.index(band))
  }
}

proof fn one_more_instant(
  earlier: Film,
  sums: Film,
  instant: Layer,
  backdrop: Layer,
  meshes: Meshes,
  at: Int,
  band: Band,
) {
  require 0 <= at < meshes.instants, has_added(earlier, backdrop, meshes, at, band)
  require every sample: Sample {
    if band.has(sample) {
      max(backdrop.shows(band, sample), instant.shows(band, sample))
        == stacked(meshes.at(at), sample)
    }
  }

  require every pixel: Int {
    sums.rise(backdrop, pixel) - earlier.rise(backdrop, pixel)
      == film.combined_total(instant, backdrop, pixel) - backdrop.total(pixel)
  }

  claim has_added(sums, backdrop, meshes, at + 1, band)

  prove every pixel: Pixel {
    if pixel.is_in(band) { has_total(sums, backdrop, meshes, at + 1, band, pixel) }
  } by {
    prove picture.instant_total(meshes.at(at), pixel.column, pixel.row)
      == film.combined_total(instant, backdrop, pixel.index(band))
  }
}

proof fn film_gives_band(sums: Film, backdrop: Layer, meshes: Meshes, band: Band, levels: [u16]) {
  spec instants = meshes.instants

  require has_added(sums, backdrop, meshes, instants, band),
    band.row_start(band.bottom) <= levels.size
  require every pixel, level in levels { level == sums.level(backdrop, instants, pixel) }

  claim has_band(levels, meshes, band)
}
