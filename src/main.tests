// These tests run the real main on a simulated machine.
import server/scenarios {
  CommandResult, check_all_or_nothing, check_concurrent, read_file_bytes, run_command, write_file,
}

// A triangle that waits from frame 8 to 10, and then moves 12 pixels.
const triangle = `{"width": 8, "height": 6, "shapes": [{"keys": [`
  + `{"frame": 8, "inner": [[1,1], [4,1], [1,4]], "outer": [[0,0], [6,0], [1,4]]},`
  + `{"frame": 10, "inner": [[1,1], [4,1], [1,4]], "outer": [[0,0], [6,0], [1,4]]},`
  + `{"frame": 11, "inner": [[13,1], [16,1], [13,4]], "outer": [[12,0], [18,0], [13,4]]}]}]}`

fn with_tool(scene: fn()) {
  scenarios.run(main, autostart: false, files: [("shot", triangle)], scene)
}

fn mask(name: Str) -> List<u8> { read_file_bytes(name) else panic("the mask is missing") }

test "each frame from the first key to the last gets a mask, and still frames are identical"
    with scenarios {
  with_tool(() => {
    expect run_command("shot -o out") == CommandResult {
      stdout: "matte.0008.png: 1 instant\nmatte.0009.png: 1 instant\n"
        + "matte.0010.png: 3 instants\nmatte.0011.png: 3 instants\n",
    }

    expect mask("out/matte.0008.png") == mask("out/matte.0009.png")
    expect mask("out/matte.0009.png") != mask("out/matte.0010.png")
  })
}

test "a frame is the same when it's rendered alone" with scenarios {
  with_tool(() => {
    expect run_command("shot -o all").exit_code == 0
    expect run_command("shot -o one --first 10 --last 10").stdout == "matte.0010.png: 3 instants\n"
    expect mask("one/matte.0010.png") == mask("all/matte.0010.png")
  })
}

test "the default limit is 64, and the shot's shutter angle is used" with scenarios {
  with_tool(() => {
    write_file("fast", triangle.replace("[16,1]", "[900,1]"))
    expect run_command("fast -o out --first 11").stdout == "matte.0011.png: 64 instants\n"
    write_file("open", triangle.replace(`"shapes"`, `"shutter_angle": 360, "shapes"`))
    expect run_command("open -o out --first 11").stdout == "matte.0011.png: 6 instants\n"
  })
}

test "the limit on instants can be set" with scenarios {
  with_tool(() => {
    expect run_command("shot -o out --first 11 --max-instants 2").stdout
      == "matte.0011.png: 2 instants\n"
    expect run_command("shot -o out --max-instants 0").exit_code == 2
    expect run_command("shot -o out --max-instants 4097").exit_code == 2
  })
}

test "a shot with no shapes has one frame" with scenarios {
  with_tool(() => {
    write_file("empty", `{"width": 8, "height": 6, "shapes": []}`)
    expect run_command("empty -o out") == CommandResult { stdout: "matte.0001.png: 1 instant\n" }
  })
}

test "each failure has its message and exit code" with scenarios {
  with_tool(() => {
    write_file("bad", `{"width": 8, "shapes": []}`)
    expect run_command("bad -o out")
      == CommandResult { exit_code: 1, stderr: "matte: bad: height: is needed\n" }
    expect run_command("gone -o out")
      == CommandResult { exit_code: 2, stderr: "matte: \"gone\": no such file or folder\n" }
    expect run_command("shot -o out --first 12") == CommandResult {
      exit_code: 2,
      stderr: "matte: the first frame, 12, is after the last, 11\n",
    }

    expect run_command("shot -o bad").exit_code == 3
  })
}

test "a second run replaces its own frames, and leaves other files alone" with scenarios {
  with_tool(() => {
    expect run_command("shot -o out").exit_code == 0
    (blurred, neighbor) = (mask("out/matte.0010.png"), mask("out/matte.0011.png"))
    write_file("out/notes.txt", "keep")
    expect run_command("shot -o out --first 10 --last 10 --max-instants 1").exit_code == 0
    expect mask("out/matte.0010.png") != blurred
    expect mask("out/matte.0010.png") == mask("out/matte.0009.png")
    expect mask("out/matte.0011.png") == neighbor and mask("out/notes.txt") == "keep".bytes
  })
}

test "a mask that can't be saved stops the run, and the earlier ones stay" with scenarios {
  with_tool(() => {
    expect run_command("shot -o out/matte.0010.png --last 8").exit_code == 0
    stopped = run_command("shot -o out")
    expect stopped.exit_code == 3
    expect stopped.stdout == "matte.0008.png: 1 instant\nmatte.0009.png: 1 instant\n"
    expect mask("out/matte.0009.png") == mask("out/matte.0010.png/matte.0008.png")
  })
}

test "a crash or a failing disk never leaves part of a mask" with scenarios {
  earlier = each(10, 11)
  with_tool(() => {
    // An earlier run leaves either a mask to replace, or only its neighbor.
    expect run_command("shot -o out --first {earlier} --max-instants 1").exit_code == 0
    check_all_or_nothing("shot -o out --first 10 --last 10")
  })
}

test "two runs can share a folder" with scenarios {
  with_tool(
    () => check_concurrent(
      "shot -o out --first 10 --last 10",
      "shot -o out --last 10 --max-instants 1",
    )
  )
}
