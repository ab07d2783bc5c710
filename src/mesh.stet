// Turns a pose's curves into straight pieces: a polygon for the core, and triangles for the
// feather.
import ./exposure { Exposure, Instants, Pose }
import ./fade { Opacity, full_opacity }
import ./layer { Band, Sample }
import ./outline { Coordinate, Point, Spoke, max_units, units_per_pixel }
import ./picture { missed_shape_is_clear, shape_is_clear_beside, shape_opacity }
import ./pixel_set { Run }
import ./shapes { Falloff, Mode }
import ./tracks { HasMode, Timeline, Track }

// How far a straight piece may stray from its curve.
const flatness = F64(units_per_pixel) / 32.0

// The spokes' inner ends are the corners of the core. Each spoke and the next bound one panel of
// the feather.
pub type Mesh {
  pub readonly spokes: List<Spoke>,
  pub readonly falloff: Falloff,
  pub readonly mode: Mode,
  pub readonly opacity: Opacity,
  whole: Extent,
  sections: List<Extent>,
}
  claim @spokes.size <= i32.max_value()
  claim every spoke in @spokes { @whole.spans(spoke) }
  claim @sections.size == @spokes.size.ceil_div(section_panels)
  claim every at, spoke in @spokes {
    @sections[at / section_panels].spans(spoke)
      and @sections[at / section_panels].spans(spoke_after(@spokes, at))
  }

pub Mesh is HasMode {
  fn mode(self) -> Mode { @mode }
}

pub spec fn spoke_after(spokes: [Spoke], at: Int) -> Spoke {
  require 0 <= at < spokes.size

  if at + 1 < spokes.size { spokes[at + 1] } else { spokes[0] }
}

// A section is this many neighboring panels. Each has an extent, so that a band can pass over most
// of a mesh without reading it.
const section_panels = 16
data Extent { top: Coordinate, bottom: Coordinate }

// A corner's level is 0 on the outer curve, and rises to this on the inner one.
pub const inner_level = 2
pub data Corner { at: Point, level: Int where 0 <= it <= inner_level }
pub type Triangle = [Corner; 3]

pub fn Mesh.new(
  take spokes: List<Spoke>,
  falloff: Falloff,
  mode: Mode = :add,
  opacity: Opacity = full_opacity,
) -> Mesh {
  require spokes.size <= i32.max_value()  // That's 64 GB of them. It lets a winding fit an i32.

  claim result.spokes == spokes, result.falloff == falloff
  claim result.mode == mode, result.opacity == opacity

  sections = List.filled_by(spokes.size.ceil_div(section_panels), i => Extent.of_section(spokes, i))
  var whole = Extent { top: max_units, bottom: -max_units }
  for i, section in sections {
    invariant every j in 0..i {
      whole.top <= sections[j].top and sections[j].bottom <= whole.bottom
    }

    whole = Extent { top: min(whole.top, section.top), bottom: max(whole.bottom, section.bottom) }
  }

  prove every at, spoke in spokes { whole.spans(spoke) } by {
    prove sections[at / section_panels].spans(spoke)
  }

  Mesh { spokes, falloff, mode, opacity, whole, sections }
}

spec fn Extent.spans(self, spoke: Spoke) -> Bool {
  @top <= spoke.inner.y <= @bottom and @top <= spoke.outer.y <= @bottom
}

fn Extent.of_section(spokes: [Spoke], i: Size) -> Extent {
  require i * section_panels < spokes.size

  claim every at, spoke in spokes {
    if at / section_panels == i {
      result.spans(spoke) and result.spans(spoke_after(spokes, at))
    }
  }

  end = min((i + 1) * section_panels, spokes.size)
  var section = Extent.of(spokes[end % spokes.size])
  for spoke in spokes[i * section_panels..end] { section = section.including(spoke) }
  section
}

fn Extent.of(spoke: Spoke) -> Extent {
  Extent { top: min(spoke.inner.y, spoke.outer.y), bottom: max(spoke.inner.y, spoke.outer.y) }
}

fn Extent.including(self, spoke: Spoke) -> Extent {
  other = Extent.of(spoke)
  Extent { top: min(@top, other.top), bottom: max(@bottom, other.bottom) }
}

fn Extent.meets(self, band: Band) -> Bool {
  @bottom >= Int(band.top) * units_per_pixel and @top < Int(band.bottom) * units_per_pixel
}

pub fn Mesh.of(pose: Pose) -> Mesh {
  claim result.falloff == pose.falloff, result.mode == pose.mode, result.opacity == pose.opacity
  claim result.spokes
    == range_list(0, pose.outline.size.ceil_div(3)).flat_map(i => cut_segment(pose.outline, i))

  var spokes = List<Spoke>()
  for i in 0..pose.outline.size.ceil_div(3) {
    invariant spokes == range_list(0, i).flat_map(done => cut_segment(pose.outline, done))

    spokes.append(cut_segment(pose.outline, i))
  }

  Mesh(spokes, pose.falloff, pose.mode, pose.opacity)
}

// Both curves are cut at the same parameters, so that every inner point keeps its partner.
fn cut_segment(controls: [Spoke], segment: Int) -> List<Spoke> {
  require 0 <= segment < controls.size / 3

  claim result.size >= 1
  claim every panel, spoke in result {
    (a, b, c, d) = (
      controls[3 * segment],
      controls[3 * segment + 1],
      controls[3 * segment + 2],
      spoke_after(controls, 3 * segment + 2),
    )
    is_on_curve(spoke.inner, [a.inner, b.inner, c.inner, d.inner], panel, result.size)
      and is_on_curve(spoke.outer, [a.outer, b.outer, c.outer, d.outer], panel, result.size)
  }

  at = 3 * segment
  end = controls[(at + 3) % controls.size]
  inner = [controls[at].inner, controls[at + 1].inner, controls[at + 2].inner, end.inner]
  outer = [controls[at].outer, controls[at + 1].outer, controls[at + 2].outer, end.outer]
  panels = panels_for(inner, outer)
  List.filled_by(panels, panel => Spoke {
    inner: point_on(inner, panel, panels),
    outer: point_on(outer, panel, panels),
  })
}

// An exposure whose curves have been cut into straight pieces.
pub type Meshes = Timeline<Mesh>

pub fn meshes_of(exposed: Exposure) -> Meshes {
  claim result.instants == exposed.instants
  claim every i in 0..exposed.instants { are_meshes_of(result.at(i), exposed.at(i)) }

  Meshes { instants: exposed.instants, tracks: exposed.tracks.map(track => mesh_track(track)) }
}

fn mesh_track(track: Track<Pose>) -> Track<Mesh> {
  match track {
    :still(pose) => :still(Mesh.of(pose))
    :moving(course) => :moving(mesh_each(course))
  }
}

pub spec fn are_meshes_of(meshes: [Mesh], poses: [Pose]) -> Bool {
  meshes.size == poses.size
    and every i, pose in poses { Mesh.of(pose) returns _ and meshes[i] == Mesh.of(pose) }
}

fn mesh_each(poses: [Pose]) -> List<Mesh> {
  claim are_meshes_of(result, poses)

  poses.map(pose => Mesh.of(pose))
}

// Whether all four corners of a panel are above the band, or all are below it.
pub spec fn Mesh.panel_misses(self, at: Int, band: Band) -> Bool {
  opaque

  require 0 <= at < @spokes.size

  (from, to) = (@spokes[at], spoke_after(@spokes, at))
  top = min(min(from.inner.y, from.outer.y), min(to.inner.y, to.outer.y))
  bottom = max(max(from.inner.y, from.outer.y), max(to.inner.y, to.outer.y))
  bottom < band.top * units_per_pixel or top >= band.bottom * units_per_pixel
}

pub spec fn Mesh.misses(self, band: Band) -> Bool {
  every at in 0..@spokes.size { @panel_misses(at, band) }
}

pub fn Mesh.meets(self, band: Band) -> Bool {
  claim result or @misses(band)

  @whole.meets(band) and @sections.any(section => section.meets(band))
}

// Whether each of the first few panels misses the band, or has its corners from `left` to `right`.
pub spec fn Mesh.lies_between(self, left: Int, right: Int, panels: Int, band: Band) -> Bool {
  0 <= panels <= @spokes.size and every at in 0..panels {
    (from, to) = (@spokes[at], spoke_after(@spokes, at))
    @panel_misses(at, band)
      or (left <= min(min(from.inner.x, from.outer.x), min(to.inner.x, to.outer.x))
        and right >= max(max(from.inner.x, from.outer.x), max(to.inner.x, to.outer.x)))
  }
}

// Returns the columns that the shape may reach in a band, if there are any.
pub inline fn Mesh.columns(self, band: Band) -> Run? {
  claim every sample: Sample {
    if band.has(sample) and shape_opacity(self, sample) != 0 {
      result is some(Run { start, end }) and start <= sample.column < end
    }
  }

  proof if not @whole.meets(band) { missed_shape_is_clear(self, band) }
  if not @whole.meets(band) { return none }
  var left = Int(band.width) * units_per_pixel, right = -1
  for (from, to) in @panels(band) {
    invariant _rest.shape == self, _rest.band == band, @lies_between(left, right, _rest.done, band)

    left = min(left, min(min(from.inner.x, from.outer.x), min(to.inner.x, to.outer.x)))
    right = max(right, max(max(from.inner.x, from.outer.x), max(to.inner.x, to.outer.x)))
  }

  proof shape_is_clear_beside(self, band, left, right)
  start = max(left.floor_div(units_per_pixel), 0)
  end = min(right.floor_div(units_per_pixel) + 1, band.width)
  if start < end { Run { start, end } } else { none }
}

// The two spokes of each panel that reaches into a band. The first `done` panels are dealt with.
pub type Panels { pub readonly shape: read Mesh, pub readonly band: Band, pub readonly done: Size }

pub inline fn Mesh.panels(self, band: Band) -> Panels { Panels { shape: self, band, done: 0 } }

pub Panels is Iterator {
  inline fn next(edit self) -> (Spoke, Spoke)? {
    claim @shape == old @shape, @band == old @band
    claim if result is some((from, to)) {
      old @done < @done <= @shape.spokes.size
        and from == @shape.spokes[@done - 1]
        and to == spoke_after(@shape.spokes, @done - 1)
        and every at in old @done..@done - 1 { @shape.panel_misses(at, @band) }
    } else {
      @done == old @done
        and every at in @done..@shape.spokes.size { @shape.panel_misses(at, @band) }
    }

    spokes = @shape.spokes
    var at = @done
    while at < spokes.size {
      invariant every skipped in @done..min(at, spokes.size) { @shape.panel_misses(skipped, @band) }

      if not @shape.sections[at / section_panels].meets(@band) {
        at = (at / section_panels + 1) * section_panels
        continue
      }

      (from, to) = (spokes[at], spokes[if at + 1 == spokes.size { 0 } else { at + 1 }])
      at += 1
      if Extent.of(from).including(to).meets(@band) {
        @done = at
        return (from, to)
      }
    }

    none
  }
}

// A corner is solid on the inner curve, clear on the outer one, and halfway in a panel's middle.
spec fn Corner.belongs_to(self, from: Spoke, to: Spoke) -> Bool {
  if @level == inner_level { return @at == from.inner or @at == to.inner }
  if @level == 0 { return @at == from.outer or @at == to.outer }
  2 * @level == inner_level
    and (4 * @at.x - from.inner.x - to.inner.x - from.outer.x - to.outer.x).abs() <= 2
    and (4 * @at.y - from.inner.y - to.inner.y - from.outer.y - to.outer.y).abs() <= 2
}

// Four triangles that meet in a panel's middle shade it more evenly than two would, and they shade
// it the same whichever way the outline was drawn.
pub fn triangles(from: Spoke, to: Spoke) -> [Triangle; 4] {
  claim every triangle in result {
    every corner in triangle { corner.belongs_to(from, to) }
  }

  a = Corner { at: from.inner, level: inner_level }
  b = Corner { at: to.inner, level: inner_level }
  c = Corner { at: to.outer, level: 0 }
  d = Corner { at: from.outer, level: 0 }
  x = (a.at.x + b.at.x + c.at.x + d.at.x + 2).floor_div(4)
  y = (a.at.y + b.at.y + c.at.y + d.at.y + 2).floor_div(4)
  middle = Corner { at: Point { x, y }, level: inner_level / 2 }
  [[a, b, middle], [b, c, middle], [c, d, middle], [d, a, middle]]
}

// The control points of one cubic Bezier segment.
type Segment = [Point; 4]

// How many panels a segment is cut into.
fn panels_for(inner: Segment, outer: Segment) -> Int {
  claim result >= 1

  needed =
    max(max(panels_for_bend(inner), panels_for_bend(outer)), panels_for_feather(inner, outer))
  max(needed.ceil().to_int() else panic("coordinates are bounded"), 1)
}

// A chord is within an eighth of the curve's second derivative of it, and that's at most six times
// the second difference of the control points.
fn panels_for_bend(segment: Segment) -> F64 {
  [a, b, c, d] = segment
  bend = max(
    length(a.x - 2 * b.x + c.x, a.y - 2 * b.y + c.y),
    length(b.x - 2 * c.x + d.x, b.y - 2 * c.y + d.y),
  )

  (0.75 * bend / flatness).sqrt()
}

// Triangles misplace a panel's shading by a sixteenth of the difference between its two spokes. So
// this keeps that difference within a pixel, or within 1/256 of a feather that's very wide.
fn panels_for_feather(inner: Segment, outer: Segment) -> F64 {
  gaps = List.filled_by(4, i => (outer[i].x - inner[i].x, outer[i].y - inner[i].y))
  var widest = 0.0, speed = 0.0
  for (x, y) in gaps { widest = max(widest, length(x, y)) }

  // The gap is a Bezier curve too, and these control points of its derivative's halves bound its
  // speed.
  for (i, j) in [(0, 1), (0, 2), (1, 3), (2, 3)] {
    speed = max(speed, 3.0 * length(gaps[j].0 - gaps[i].0, gaps[j].1 - gaps[i].1) / F64(j - i))
  }

  speed / max(F64(units_per_pixel), widest / 256.0)
}

fn length(x: Int, y: Int) -> F64 { F64(x * x + y * y).sqrt() }

// Whether a point is on a segment at the parameter `panel / panels`, apart from rounding.
spec fn is_on_curve(at: Point, segment: Segment, panel: Size, panels: Size) -> Bool {
  opaque
  [a, b, c, d] = segment
  (t, s) = (F64(panel) / F64(panels), F64(panels - panel) / F64(panels))
  is_near_cubic(at.x, [a.x, b.x, c.x, d.x], t, s)
    and is_near_cubic(at.y, [a.y, b.y, c.y, d.y], t, s)
}

spec fn is_near_cubic(value: Coordinate, controls: [Coordinate; 4], t: F64, s: F64) -> Bool {
  opaque
  [a, b, c, d] = controls
  exact =
    s * s * s * F64(a) + 3.0 * s * s * t * F64(b) + 3.0 * s * t * t * F64(c) + t * t * t * F64(d)
  (F64(value) - exact).abs() <= 0.501
}

fn point_on(segment: Segment, panel: Size, panels: Size) -> Point {
  require panel < panels

  claim is_on_curve(result, segment, panel, panels)

  [a, b, c, d] = segment
  (done, left) = (F64(panel) / F64(panels), F64(panels - panel) / F64(panels))
  Point { x: cubic([a.x, b.x, c.x, d.x], done, left), y: cubic([a.y, b.y, c.y, d.y], done, left) }
}

// The terms are paired so that a segment rounds the same way backward. Two shapes that share an
// edge then leave no gap along it.
fn cubic(controls: [Coordinate; 4], done: F64, left: F64) -> Coordinate {
  proved require 0.0 <= done <= 1.001, 0.0 <= left <= 1.001

  claim is_near_cubic(result, controls, done, left)

  [a, b, c, d] = controls
  near = left * left * (left * F64(a) + 3.0 * done * F64(b))
  far = done * done * (done * F64(d) + 3.0 * left * F64(c))
  (near + far).round().to_int() else panic("a curve stays among its control points")
}
