// Draws a frame's mask a band of rows at a time, so that the samples in use stay in the cache.
part lemmas/render

import ./brush { Brush }
import ./exposure { Exposure, Instants }
import ./film { Film }
import ./groups { Group, groups_of, piled, stand_for }
import ./layer { Band, Layer, Sample }
import ./mesh { Mesh, Meshes, meshes_of }
import ./picture { is_row_of, stacked }
import ./steps { Backdrop, Step, draw_instant, make_up, may_add, replayed, split }

const band_rows = 16

// What bands are drawn on. Each band leaves it blank for the next.
type Scratch { brush: Brush, backdrop: Backdrop, instant: Layer, sums: Film }
  claim @backdrop.layer.is_clear(), @instant.is_clear(), @sums.is_blank()

// Calls `add_row` with each row of the mask, from the top.
pub fn each_row<E>(exposed: Exposure, width: u16, height: u16, add_row: fn([u16]) fails E) {
  meshes = meshes_of(exposed)
  size = Band { width, top: 0, bottom: band_rows }.size()
  var scratch = Scratch {
    brush: Brush(size),
    backdrop: Backdrop(size),
    instant: Layer(size),
    sums: Film(size),
  }

  spec listed = meshes
  groups = groups_of(meshes)
  var mask = List.filled(size, u16(0))
  for top in 0..Int(height) by band_rows {
    bottom = min(top + band_rows, height)
    band = Band { width, top: u16(top), bottom: u16(bottom) }
    scratch.render(groups, proof_only(listed), exposed.instants, band, edit mask)
    for row in top..bottom { add_row(mask[band.pixel(0, row)..band.pixel(width, row)]) }
  }
}

fn Scratch.render(
  edit self,
  groups: [Group],
  meshes: ProofOnly<Meshes>,
  instants: Instants,
  band: Band,
  edit levels: [u16],
) {
  require band.size() <= levels.size
  proved require stand_for(groups, meshes, meshes.tracks.size), instants == meshes.instants

  claim has_band(levels, meshes, band)

  steps = split(groups, band, edit @brush, edit @backdrop)
  proof nothing_is_added(@sums, @backdrop.layer, meshes, band)
  for i in 0..instants {
    // The film and the backdrop hold each pixel's total over the instants so far.
    invariant has_added(@sums, @backdrop.layer, meshes, i, band), @instant.is_clear()

    proof steps_give_instant(groups, @backdrop.layer, steps, meshes, i, band)
    if not may_add(steps, i, band) {
      proof missed_instant_adds_nothing(@sums, @backdrop.layer, meshes, i, band)
      continue
    }

    draw_instant(steps, i, band, edit @brush, edit @instant)
    spec earlier = @sums
    @sums.add(@instant, @backdrop.layer)
    proof one_more_instant(earlier, @sums, @instant, @backdrop.layer, meshes, i, band)
    @instant.clear()
  }

  spec exposed = @sums
  @sums.develop(@backdrop.layer, instants, edit levels)
  proof film_gives_band(exposed, @backdrop.layer, meshes, band, levels)
  @backdrop.clear()
}
