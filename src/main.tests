// These tests run the real main on a simulated machine.
import server/scenarios {
  CommandResult, check_all_or_nothing, check_concurrent, read_file_bytes, run_command, write_file,
}
import ./png

// A triangle that waits from frame 8 to 10, and then moves 12 pixels.
const triangle = `{"width": 8, "height": 6, "shapes": [{"keys": [`
  + `{"frame": 8, "inner": [[1,1], [4,1], [1,4]], "outer": [[0,0], [6,0], [1,4]]},`
  + `{"frame": 10, "inner": [[1,1], [4,1], [1,4]], "outer": [[0,0], [6,0], [1,4]]},`
  + `{"frame": 11, "inner": [[13,1], [16,1], [13,4]], "outer": [[12,0], [18,0], [13,4]]}]}]}`

fn with_tool(scene: fn()) {
  scenarios.run(main, autostart: false, files: [("shot", triangle)], scene)
}

fn mask(name: Str) -> List<u8> { read_file_bytes(name) else panic("the mask is missing") }

// What a run prints, given the instants in each frame from frame 1.
fn report(counts: [Int]) -> CommandResult {
  var stdout = ""
  for i, count in counts {
    stdout.add("matte.000{i + 1}.png: {count} instant{if count == 1 { "" } else { "s" }}\n")
  }

  CommandResult { stdout }
}

// A hard bar that runs from the top of a mask to its bottom, with a key at each of some frames.
// The keys at the frames in `holds` hold.
fn bar(fields: Str, keys: [(Frame, Int, Int)], holds: [Frame] = []) -> Text {
  written = keys.map(((frame, left, right)) => {
    corners = "[[{left}, -1], [{right}, -1], [{right}, 5], [{left}, 5]]"
    motion = if holds.has(frame) { `"motion": "hold", ` } else { "" }
    "\{\"frame\": {frame}, {motion}\"inner\": {corners}, \"outer\": {corners}}"
  })

  "\{{fields}{if fields.is_empty() { "" } else { ", " }}\"keys\": [{written.join(", ")}]}"
}

// A field and some keys for a bar.
const cut = `"mode": "cut"`
const crossing: List<(Frame, Int, Int)> = [(1, 10, 14), (3, 26, 30)]

// Writes a shot that's four rows high.
fn write_shot(name: Str, width: Int, shapes: [Text], angle: Int = 180) {
  size = "\"width\": {width}, \"height\": 4, \"shutter_angle\": {angle}"
  write_file(name, "\{{size}, \"shapes\": [{shapes.join(", ")}]}")
}

// The file of a mask whose four rows are the same. Each run has a number of columns and a level.
fn striped(runs: [(Int, u16)]) -> List<u8> {
  row = runs.flat_map(((columns, level)) => List.filled(columns, level))
  var encoder = png.Encoder(u16(row.size))
  for _ in 0..4 { encoder.add_row(row) }
  encoder.finish()
}

// The file of a mask that's solid in the ten columns from `left`, and clear in the rest.
fn sharp_bar(width: Int, left: Int) -> List<u8> {
  striped([(left, 0), (10, 65_535), (width - left - 10, 0)])
}

// ---- Frames

test "each frame from the first key to the last gets a mask, and still frames are identical"
    with scenarios {
  with_tool(() => {
    expect run_command("shot -o out") == CommandResult {
      stdout: "matte.0008.png: 1 instant\nmatte.0009.png: 1 instant\n"
        + "matte.0010.png: 3 instants\nmatte.0011.png: 3 instants\n",
    }

    expect mask("out/matte.0008.png") == mask("out/matte.0009.png")
    expect mask("out/matte.0009.png") != mask("out/matte.0010.png")
  })
}

test "a frame is the same when it's rendered alone" with scenarios {
  with_tool(() => {
    expect run_command("shot -o all").exit_code == 0
    expect run_command("shot -o one --first 10 --last 10").stdout == "matte.0010.png: 3 instants\n"
    expect mask("one/matte.0010.png") == mask("all/matte.0010.png")
  })
}

test "the default frames run from the earliest that is named anywhere to the latest"
    with scenarios {
  (fields, first, last) = each(
    (`"first": 6`, 6, 11),
    (`"last": 6`, 6, 11),
    (`"first": 13`, 8, 13),
    (`"first": 9, "last": 13`, 8, 13),
    (`"first": 9, "last": 9`, 8, 11),
    (`"opacity": 0.5`, 8, 11),
    (`"opacity": [{"frame": 12, "value": 1}, {"frame": 7, "value": 0}]`, 7, 12),
  )
  with_tool(() => {
    write_file("ends", triangle.replace(`"keys"`, "{fields}, \"keys\""))
    expect run_command("ends -o out").stdout.lines().map(line => Text(line.cut(':').0))
      == List.filled_by(last - first + 1, i => file_name(first + i))
  })
}

test "a shot with no shapes has one frame" with scenarios {
  with_tool(() => {
    write_shot("empty", 8, [])
    expect run_command("empty -o out") == CommandResult { stdout: "matte.0001.png: 1 instant\n" }
    expect mask("out/matte.0001.png") == striped([(8, 0)])
  })
}

// ---- Feathers

test "where two feathers cross in a slot, the stronger one shows" with scenarios {
  inner = "[[0,-1], [4,-1], [4,13], [8,13], [8,-1], [12,-1], [12,16], [0,16]]"
  outer = "[[0,-1], [8,-1], [8,13], [4,13], [4,-1], [12,-1], [12,16], [0,16]]"
  with_tool(() => {
    write_shot("slot", 12, [
      "\{\"keys\": [\{\"frame\": 1, \"inner\": {inner}, \"outer\": {outer}}]}",
    ])
    expect run_command("slot -o out") == report([1])
    expect mask("out/matte.0001.png")
      == striped([(4, 65_535), (1, 57_343), (2, 40_959), (1, 57_343), (4, 65_535)])
  })
}

test "a smooth feather follows an S-curve" with scenarios {
  soft = `{"falloff": "smooth", "keys": [{"frame": 0,`
    + ` "inner": [[3,-1], [6,-1], [6,5], [3,5]], "outer": [[1,-1], [8,-1], [8,5], [1,5]]}]}`
  with_tool(() => {
    write_shot("soft", 9, [soft])
    expect run_command("soft -o out") == CommandResult { stdout: "matte.0000.png: 1 instant\n" }
    ramp: List<(Int, u16)> = [(1, 0), (1, 12_280), (1, 53_256)]
    expect mask("out/matte.0000.png") == striped(ramp + [(3, 65_535)] + ramp.reversed())
  })
}

// ---- Instants

test "the default limit is 64, and the shot's shutter angle is used" with scenarios {
  with_tool(() => {
    write_file("fast", triangle.replace("[16,1]", "[900,1]"))
    expect run_command("fast -o out --first 11").stdout == "matte.0011.png: 64 instants\n"
    write_file("open", triangle.replace(`"shapes"`, `"shutter_angle": 360, "shapes"`))
    expect run_command("open -o out --first 11").stdout == "matte.0011.png: 6 instants\n"
  })
}

test "the limit on instants can be set" with scenarios {
  with_tool(() => {
    expect run_command("shot -o out --first 11 --max-instants 2").stdout
      == "matte.0011.png: 2 instants\n"
    expect run_command("shot -o out --max-instants 0").exit_code == 2
    expect run_command("shot -o out --max-instants 4097").exit_code == 2
  })
}

test "an eased move has the most instants in its middle" with scenarios {
  with_tool(() => {
    steady = bar("", [(1, 0, 10), (5, 64, 74)])
    write_shot("eased", 80, [steady.replace(`"inner"`, `"motion": "ease", "inner"`)])
    expect run_command("eased -o out") == report([1, 9, 12, 9, 1])
  })
}

test "a count of a thousand has a comma, and a frame may have five digits" with scenarios {
  with_tool(() => {
    write_shot("far", 40, [bar("", [(9_999, -3_000, -2_990), (10_001, 3_000, 3_010)])])
    expect run_command("far -o out --max-instants 1000") == CommandResult {
      stdout: "matte.9999.png: 750 instants\nmatte.10000.png: 1,000 instants\n"
        + "matte.10001.png: 750 instants\n",
    }
  })
}

// ---- Lives and fades

test "a shape is blurred as usual in its life, and is gone outside it" with scenarios {
  with_tool(() => {
    write_shot("brief", 100, [bar(`"first": 2, "last": 3`, [(1, 0, 12), (5, 80, 92)])])
    write_shot("lasting", 100, [bar("", [(1, 0, 12), (5, 80, 92)])])
    expect run_command("brief -o out") == report([1, 10, 10, 1, 1])
    expect run_command("lasting -o all").exit_code == 0
    for frame in [1, 4, 5] { expect mask("out/{file_name(frame)}") == striped([(100, 0)]) }
    for frame in [2, 3] {
      expect mask("out/{file_name(frame)}") == mask("all/{file_name(frame)}")
    }
  })
}

test "a shape fades in, and goes once its life ends" with scenarios {
  fading = `[{"frame": 5, "value": 1}, {"frame": 1, "value": 0}, {"frame": 6, "value": 1}]`
  with_tool(() => {
    write_shot("fade", 40, [bar("\"last\": 5, \"opacity\": {fading}", [(2, 10, 20)])])
    expect run_command("fade -o out") == report([1, 1, 1, 1, 1, 1])
    for i, level in [u16(0), 16_384, 32_768, 49_151, 65_535, 0] {
      expect mask("out/{file_name(i + 1)}") == striped([(10, 0), (10, level), (20, 0)])
    }
  })
}

// ---- Cuts

test "a cut only takes from earlier shapes, and a later add can fill its hole" with scenarios {
  with_tool(() => {
    write_shot("holes", 40, [
      bar(cut, [(1, 32, 38)]),
      bar(`"mode": "add"`, [(1, 0, 30)]),
      bar(cut, [(1, 10, 20)]),
      bar("", [(1, 14, 16)]),
    ])
    expect run_command("holes -o out") == report([1])
    expect mask("out/matte.0001.png")
      == striped([(10, 65_535), (4, 0), (2, 65_535), (4, 0), (10, 65_535), (10, 0)])
  })
}

test "overlapping veils don't double up, and nor do overlapping cuts" with scenarios {
  with_tool(() => {
    half_cut = bar(`"mode": "cut", "opacity": 0.5`, [(1, 5, 25)])
    veils = [bar(`"opacity": 0.4`, [(1, 0, 20)]), bar(`"opacity": 0.6`, [(1, 10, 30)])]
    write_shot("veils", 40, veils + [half_cut, half_cut])
    expect run_command("veils -o out") == report([1])
    expect mask("out/matte.0001.png") == striped([(10, 26_214), (15, 32_768), (5, 39_321), (10, 0)])
  })
}

test "a cut that moves with an add leaves nothing of it" with scenarios {
  with_tool(() => {
    write_shot("pair", 40, [bar("", crossing), bar(cut, crossing)], angle: 360)
    expect run_command("pair -o out") == report([4, 8, 4])
    for frame in 1..=3 { expect mask("out/{file_name(frame)}") == striped([(40, 0)]) }
  })
}

test "a moving cut leaves a blurred hole in a still shape" with scenarios {
  with_tool(() => {
    write_shot("post", 40, [bar("", [(1, 0, 40)]), bar(cut, crossing)], angle: 360)
    expect run_command("post -o out --first 2 --last 2")
      == CommandResult { stdout: "matte.0002.png: 8 instants\n" }
    ramp: List<(Int, u16)> = [(1, 61_439), (1, 53_247), (1, 45_055), (1, 36_863)]
    expect mask("out/matte.0002.png")
      == striped([(14, 65_535)] + ramp + [(4, 32_768)] + ramp.reversed() + [(14, 65_535)])
  })
}

test "a cut at opacity 0 takes nothing, but sets the instants of one that shows" with scenarios {
  with_tool(() => {
    bars = [
      bar(`"opacity": 0.5`, [(1, 0, 40)]),
      bar(cut, [(1, 6, 16), (3, 14, 24)]),
      bar(`"opacity": 0.25`, [(1, 14, 16)]),
      bar(`"mode": "cut", "opacity": 0`, [(1, 20, 30), (3, 36, 46)]),
    ]

    write_shot("faded", 40, bars, angle: 360)
    expect run_command("faded -o out --first 2 --last 2")
      == CommandResult { stdout: "matte.0002.png: 8 instants\n" }
    half: List<(Int, u16)> = [
      (8, 32_768),
      (1, 28_672),
      (1, 20_480),
      (1, 12_288),
      (1, 4_096),
      (2, 0),
    ]
    expect mask("out/matte.0002.png")
      == striped(half + [(2, 16_384)] + half.reversed() + [(10, 32_768)])
  })
}

// ---- Holds

test "a hold keeps its outline until the next key's frame, which has only its own" with scenarios {
  angle = each(0, 180, 360)
  with_tool(() => {
    write_shot("held", 40, [bar("", [(4, 20, 30), (1, 0, 10)], holds: [1])], angle)
    expect run_command("held -o out") == report([1, 1, 1, 1])
    for i, left in [0, 0, 0, 20] { expect mask("out/{file_name(i + 1)}") == sharp_bar(40, left) }
  })
}

test "a long hold doesn't set off toward its next key" with scenarios {
  with_tool(() => {
    write_shot("held", 100, [bar("", [(1, 0, 10), (9, 80, 90)], holds: [1])])
    expect run_command("held -o out --last 4") == report([1, 1, 1, 1])
    for frame in 1..=4 { expect mask("out/{file_name(frame)}") == sharp_bar(100, 0) }
  })
}

test "a move that leads up to a hold is blurred as if the shape stopped there" with scenarios {
  with_tool(() => {
    write_shot("held", 100, [bar("", [(1, 0, 10), (3, 40, 50), (9, 80, 90)], holds: [3])])
    write_shot("plain", 100, [bar("", [(1, 0, 10), (3, 40, 50)])])
    expect run_command("held -o out --last 5") == report([5, 10, 5, 1, 1])
    expect run_command("plain -o all").exit_code == 0
    for name in [1, 2, 3].map(frame => file_name(frame)) {
      expect mask("out/{name}") == mask("all/{name}")
    }

    for frame in [4, 5] { expect mask("out/{file_name(frame)}") == sharp_bar(100, 40) }
  })
}

test "a move after a hold is blurred as if the shape began there, and a last hold does nothing"
    with scenarios {
  with_tool(() => {
    write_shot("held", 100, [bar("", [(1, 0, 10), (3, 20, 30), (6, 80, 90)], holds: [1, 6])])
    write_shot("plain", 100, [bar("", [(3, 20, 30), (6, 80, 90)])])
    expect run_command("held -o out") == report([1, 1, 5, 10, 10, 5])
    expect run_command("plain -o all").exit_code == 0
    for name in [3, 4, 5, 6].map(frame => file_name(frame)) {
      expect mask("out/{name}") == mask("all/{name}")
    }
  })
}

test "a cut can hold, and goes on fading while it does" with scenarios {
  fading = `"mode": "cut", "opacity": [{"frame": 1, "value": 0}, {"frame": 3, "value": 1}]`
  with_tool(() => {
    hole = bar(fading, [(1, 10, 20), (9, 30, 40)], holds: [1])
    write_shot("held", 40, [bar("", [(1, 0, 40)]), hole])
    expect run_command("held -o out --last 3") == report([1, 1, 1])
    for i, level in [u16(65_535), 32_768, 0] {
      expect mask("out/{file_name(i + 1)}") == striped([(10, 65_535), (10, level), (20, 65_535)])
    }
  })
}

test "a held shape comes and goes with its life" with scenarios {
  with_tool(() => {
    keys: List<(Frame, Int, Int)> = [(1, 0, 10), (3, 20, 30), (4, 30, 40)]
    write_shot("held", 40, [bar(`"first": 2, "last": 3`, keys, holds: [1, 3])], angle: 360)
    expect run_command("held -o out") == report([1, 1, 1, 1])
    for i, shown in [striped([(40, 0)]), sharp_bar(40, 0), sharp_bar(40, 20), striped([(40, 0)])] {
      expect mask("out/{file_name(i + 1)}") == shown
    }
  })
}

// ---- Mistakes

test "each failure has its message and exit code" with scenarios {
  with_tool(() => {
    write_file("bad", `{"width": 8, "shapes": []}`)
    expect run_command("bad -o out")
      == CommandResult { exit_code: 1, stderr: "matte: bad: height: is needed\n" }
    expect run_command("gone -o out")
      == CommandResult { exit_code: 2, stderr: "matte: \"gone\": no such file or folder\n" }
    expect run_command("shot -o out --first 12") == CommandResult {
      exit_code: 2,
      stderr: "matte: the first frame, 12, is after the last, 11\n",
    }

    expect run_command("shot -o bad").exit_code == 3
  })
}

test "a life that ends before it begins is a mistake in the shot" with scenarios {
  with_tool(() => {
    write_shot("bad", 40, [bar("", [(1, 0, 30)]), bar(`"first": 4, "last": 3`, [(1, 10, 20)])])
    expect run_command("bad -o out") == CommandResult {
      exit_code: 1,
      stderr: "matte: bad: shapes[1]: has its first frame, 4, after its last, 3\n",
    }
  })
}

test "an opacity above 1 is a mistake in the shot" with scenarios {
  fading = `"opacity": [{"frame": 1, "value": 0}, {"frame": 3, "value": 1.5}]`
  with_tool(() => {
    write_shot("bad", 40, [bar(fading, [(1, 0, 30)])])
    expect run_command("bad -o out") == CommandResult {
      exit_code: 1,
      stderr: "matte: bad: shapes[0].opacity[1].value: must be 0 to 1\n",
    }
  })
}

test "a run that's refused says why, and writes no mask" with scenarios {
  (arguments, exit_code, message) = each(
    ("good -o out --first 7", u8(2), "the first frame, 7, is after the last, 3"),
    ("bad -o out", 1, "bad: shapes[0]: has different numbers of points at frames 1 and 2"),
    ("good -o taken", 3, "\"taken\": it isn't a folder"),
  )
  with_tool(() => {
    write_shot("good", 40, [bar("", [(1, 0, 10), (3, 20, 30)])])

    // It has two keys at frame 3, but the corner that frame 2 lacks is the earlier mistake.
    bad = bar("", [(3, 0, 10), (3, 20, 30), (1, 0, 10), (2, 0, 9)]).replace("[9, 5], ", "")
    write_shot("bad", 40, [bad])
    write_file("taken", "This is a file.")
    expect run_command(arguments) == CommandResult { exit_code, stderr: "matte: {message}\n" }
    for frame in 1..=7 { expect read_file_bytes("out/{file_name(frame)}") is none }
    expect read_file_bytes("taken") == "This is a file.".bytes
  })
}

// ---- Saving

test "a second run replaces its own frames, and leaves other files alone" with scenarios {
  with_tool(() => {
    expect run_command("shot -o out").exit_code == 0
    (blurred, neighbor) = (mask("out/matte.0010.png"), mask("out/matte.0011.png"))
    write_file("out/notes.txt", "keep")
    expect run_command("shot -o out --first 10 --last 10 --max-instants 1").exit_code == 0
    expect mask("out/matte.0010.png") != blurred
    expect mask("out/matte.0010.png") == mask("out/matte.0009.png")
    expect mask("out/matte.0011.png") == neighbor and mask("out/notes.txt") == "keep".bytes
  })
}

test "a mask that can't be saved stops the run, and the earlier ones stay" with scenarios {
  with_tool(() => {
    expect run_command("shot -o out/matte.0010.png --last 8").exit_code == 0
    stopped = run_command("shot -o out")
    expect stopped.exit_code == 3
    expect stopped.stdout == "matte.0008.png: 1 instant\nmatte.0009.png: 1 instant\n"
    expect mask("out/matte.0009.png") == mask("out/matte.0010.png/matte.0008.png")
  })
}

test "a crash or a failing disk never leaves part of a mask" with scenarios {
  earlier = each(10, 11)
  with_tool(() => {
    // An earlier run leaves either a mask to replace, or only its neighbor.
    expect run_command("shot -o out --first {earlier} --max-instants 1").exit_code == 0
    check_all_or_nothing("shot -o out --first 10 --last 10")
  })
}

test "two runs can share a folder" with scenarios {
  with_tool(
    () => check_concurrent(
      "shot -o out --first 10 --last 10",
      "shot -o out --last 10 --max-instants 1",
    )
  )
}
