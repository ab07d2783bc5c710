import ./fixtures { disc }

fn spokes_of(controls: [Spoke]) -> List<Spoke> {
  Mesh.of(Pose { outline: controls, falloff: :linear }).spokes
}

test "the pieces of a circle stay close to it" {
  radius = each(1.0, 10.0, 100.0)
  ring = Mesh.of(Pose { outline: disc(0.0, 0.0, radius), falloff: :linear })
  ring.each_panel((from, to) => {
    middle = length(from.inner.x + to.inner.x, from.inner.y + to.inner.y) / 512.0
    expect middle.is_near(radius, 1.0 / 32.0 + 0.0002 * radius)
  })
}

test "a mesh's bounds include its feather" {
  ring = Mesh.of(Pose { outline: disc(0.0, 5.0, 10.0, feather: 3.0), falloff: :linear })
  expect (ring.top, ring.bottom) == (-8 * 256, 18 * 256)
}

test "neighboring spokes differ by at most a pixel, and some rounding" {
  ring = Mesh.of(Pose { outline: disc(0.0, 0.0, 5.0, feather: 80.0), falloff: :linear })
  ring.each_panel((from, to) => {
    x = (to.outer.x - to.inner.x) - (from.outer.x - from.inner.x)
    y = (to.outer.y - to.inner.y) - (from.outer.y - from.inner.y)
    expect length(x, y) <= 256.0 + 3.0
  })
}

test "an outline that's drawn backward has the same spokes" (controls: [Spoke; 6]) {
  [a, b, c, d, e, f] = controls
  forward = spokes_of(controls)
  expect forward[0] == a and forward.has(d)
  expect spokes_of([a, f, e, d, c, b])[1..] == forward[1..].reversed()
}
