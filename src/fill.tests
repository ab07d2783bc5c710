import random
import ./fixtures { square, tangle }
import ./model

// Returns how many samples are covered in each pixel of a picture that's 5 by 3.
fn coverage(shape: Mesh) -> List<List<Int>> {
  band = Band { width: 5, top: 0, bottom: 3 }
  var filler = Filler(band.size()), onto = Layer(band.size())
  filler.fill(shape, band, edit onto)
  List.filled_by(3, row => List.filled_by(5, column => {
    Int(onto.samples_at(band.pixel(column, row)).count(sample => sample == opaque))
  }))
}

test "a pixel on the edge is covered in proportion" {
  expect coverage(Mesh(square(0.5, 0.25, 3.25), :linear))
    == [[6, 12, 12, 9, 0], [8, 16, 16, 12, 0], [8, 16, 16, 12, 0]]
}

test "a core that's circled twice has no hole" {
  once = square(0.5, 0.25, 3.25)
  expect coverage(Mesh(once + once, :linear)) == coverage(Mesh(once, :linear))
}

test "a core is wherever the turns around a spot don't come to zero" {
  once = square(0.5, 0.25, 3.25)
  (plus, minus) = (each(1..4), each(0..4))
  turns = List.filled(plus, once).join([]) + List.filled(minus, once.reversed()).join([])
  expect coverage(Mesh(turns, :linear))[1][1] == if plus == minus { 0 } else { 16 }
}

test "two tangled cores match the model at every sample" (seed: u32) {
  var rng = random.new(seed)
  band = Band { width: 9, top: 2, bottom: 9 }
  var filler = Filler(band.size()), onto = Layer(band.size())
  tangles = [tangle(edit rng, 9, 3), tangle(edit rng, 9, 7)]
  for spokes in tangles { filler.fill(Mesh(spokes, :linear), band, edit onto) }
  for row in 2..9 {
    for column in 0..9 {
      expect onto.samples_at(band.pixel(column, row))
        == model.sample_points(column, row).map(at => {
          if tangles.any(spokes => model.is_in_core(spokes, at)) { opaque } else { 0 }
        })
    }
  }
}
