import codec
import server/scenarios { CommandResult, read_file_bytes, run_command, write_file }
import ../tests/samples { lattice }

const landscape: [u8] = embed "../tests/kept/landscape.pbm"

test "a PBM file comes back as it was" with scenarios {
  scenarios.run(main, autostart: false, () => {
    write_file("in.pbm", landscape)
    expect run_command("pack in.pbm packed") == CommandResult {}
    expect run_command("unpack packed out.pbm") == CommandResult {}
    expect read_file_bytes("out.pbm") == some(copy landscape)
  })
}

test "a header may have comments, and a row may look like a space" with scenarios {
  scenarios.run(main, autostart: false, () => {
    write_file("in.pbm", "P4\n# by hand\n8  2\n #")
    expect run_command("pack in.pbm packed") == CommandResult {}
    expect run_command("unpack packed out.pbm") == CommandResult {}
    expect read_file_bytes("out.pbm") == some(copy "P4\n8 2\n #".bytes)
  })
}

test "the converter saves nothing from bad input" with scenarios {
  packed = woodcut.pack(woodcut.Picture.blank(each(8, 0), 2))
  scenarios.run(main, autostart: false, () => {
    for pbm in ["P1\n1 1\n0", "P4\n8 x\n", "P4\n8 4294967296\n", "P4\n8 2\na", "P4\n8 2\nabc"] {
      write_file("in", pbm)
      expect run_command("pack in out").exit_code == 1
    }

    write_file("in", packed[..packed.size - 1])
    expect run_command("unpack in out") == CommandResult {
      exit_code: 1,
      stderr: "error: the packed woodcut is damaged: it ends too soon\n",
    }

    expect read_file_bytes("out") is none
  })
}

test "a picture with no dots is converted at once, however long its other side" with scenarios {
  scenarios.run(main, autostart: false, () => {
    for pbm in ["P4\n0 4294967295\n", "P4\n4294967295 0\n"] {
      write_file("in.pbm", pbm)
      expect run_command("pack in.pbm packed") == CommandResult {}
      expect run_command("unpack packed out.pbm") == CommandResult {}
      expect read_file_bytes("out.pbm") == some(copy pbm.bytes)
    }
  })
}

test "a file that's packed in bands comes back, unpacked or salvaged" with scenarios {
  command = each("unpack", "salvage")
  scenarios.run(main, autostart: false, () => {
    write_file("in.pbm", landscape)
    expect run_command("pack --band-height 16 in.pbm packed") == CommandResult {}
    expect run_command("{command} packed out.pbm") == CommandResult {}
    expect read_file_bytes("out.pbm") == some(copy landscape)
  })
}

test "salvage saves the picture, prints the lost rows, and fails if there's damage" with scenarios {
  stderr = "error: the packed woodcut is damaged, and what was left of it has been saved\n"
  scenarios.run(main, autostart: false, () => {
    write_file("in.pbm", "P4\n8 5\nabcde")
    expect run_command("pack --band-height 2 in.pbm packed") == CommandResult {}
    packed = read_file_bytes("packed") else panic("it was just saved")

    write_file("damaged", packed[1..packed.size - 1])
    expect run_command("salvage damaged out.pbm")
      == CommandResult { exit_code: 1, stdout: "lost rows 0 to 1\nlost rows 4 to 4\n", stderr }
    expect read_file_bytes("out.pbm") == some(copy "P4\n8 5\n\0\0cd\0".bytes)

    write_file("damaged", packed + [0])
    expect run_command("salvage damaged out.pbm") == CommandResult { exit_code: 1, stderr }
    expect read_file_bytes("out.pbm") == read_file_bytes("in.pbm")
  })
}

test "a band height of zero, or data with nothing to salvage, saves nothing" with scenarios {
  scenarios.run(main, autostart: false, () => {
    write_file("in", landscape)
    expect run_command("pack --band-height 0 in out").exit_code == 2
    expect run_command("salvage in out").exit_code == 1
    expect read_file_bytes("out") is none
  })
}

test "given a first and a last row, the converter saves just that strip" with scenarios {
  packed = woodcut.pack(lattice(), each(none, some(1), some(32), some(100)))
  rows = codec.from_hex("81020408102040813c78f1e3c78f1e3c") else panic("it's hex")
  scenarios.run(main, autostart: false, () => {
    write_file("in", packed)
    expect run_command("unpack --first-row 31 --last-row 32 in out") == CommandResult {}
    expect read_file_bytes("out") == some(concat(["P4\n64 2\n", rows]))
    expect run_command("unpack --first-row 100 --last-row 4294967295 in out") == CommandResult {}
    expect read_file_bytes("out") == some(copy "P4\n64 0\n".bytes)
  })
}

test "rows that make no strip are refused with a message, and nothing is saved" with scenarios {
  packed = woodcut.pack(lattice(), each(none, some(1), some(32), some(100)))
  (options, message) = each(
    ("--first-row 5 --last-row 4", "--first-row can't be greater than --last-row"),
    ("--first-row 5", "--first-row and --last-row go together"),
    ("--last-row 4", "--first-row and --last-row go together"),
    ("--first-row=-1 --last-row 4", "--first-row"),
  )

  scenarios.run(main, autostart: false, () => {
    write_file("in", packed)
    refusal = run_command("unpack {options} in out")
    expect refusal.exit_code == 2 and refusal.stderr.contains(message)
    expect read_file_bytes("out") is none
  })
}

test "a strip isn't saved if there's damage below it" with scenarios {
  packed = woodcut.pack(lattice(), each(none, some(32)))
  scenarios.run(main, autostart: false, () => {
    write_file("in", packed[..packed.size - 1])
    expect run_command("unpack --first-row 0 --last-row 0 in out").exit_code == 1
    expect read_file_bytes("out") is none
  })
}

// A band's header, with no body, for a picture of 4294967295 by 100000.
fn forged_header() -> List<u8> {
  codec.from_hex(
    "57434232ffffffff000186a00000000000000000000000010000000000000000000000080000000037df7bb5"
      + "57434232"
  ) else panic("it's hex")
}

fn refusal_of(size: Str, limit: Int) -> CommandResult {
  stderr = "error: a picture of {size} is over the limit of {limit} bytes\n"
  CommandResult { exit_code: 1, stderr }
}

test "unless it's given a limit, salvage has one and unpacking has none" with scenarios {
  scenarios.run(main, autostart: false, () => {
    write_file("in", forged_header())
    expect run_command("salvage in out") == refusal_of("4294967295 by 100000", 1_073_741_824)
    for options in ["", "--first-row 0 --last-row 0 "] {
      expect run_command("unpack {options}in out") == CommandResult {
        exit_code: 1,
        stderr: "error: the packed woodcut is damaged: it ends too soon\n",
      }
    }

    expect read_file_bytes("out") is none
  })
}

test "a picture is saved only if it's within --max-bytes" with scenarios {
  packed = woodcut.pack(lattice(), each(none, some(32)))
  (command, height) =
    each(("salvage", 100), ("unpack", 100), ("unpack --first-row 0 --last-row 0", 1))

  scenarios.run(main, autostart: false, () => {
    write_file("in", packed)
    expect run_command("{command} --max-bytes 799 in out") == refusal_of("64 by 100", 799)
    refusal = run_command("{command} --max-bytes=-1 in out")
    expect refusal.exit_code == 2 and refusal.stderr.contains("--max-bytes")
    expect read_file_bytes("out") is none

    expect run_command("{command} --max-bytes 800 in out") == CommandResult {}
    expect read_file_bytes("out")
      == some(concat(["P4\n64 {height}\n", lattice().bytes[..8 * height]]))
  })
}

test "the limit counts lost rows, and nothing is saved over it" with scenarios {
  packed = woodcut.pack(lattice(), 32)
  scenarios.run(main, autostart: false, () => {
    write_file("in", packed[1..])
    expect run_command("salvage --max-bytes 799 in out") == refusal_of("64 by 100", 799)
    expect read_file_bytes("out") is none
  })
}

test "--max-bytes 0 passes a picture with no rows, and not one with an empty row" with scenarios {
  command = each("unpack", "salvage")
  scenarios.run(main, autostart: false, () => {
    write_file("in", woodcut.pack(Picture.blank(0, 1)))
    expect run_command("{command} --max-bytes 0 in out") == refusal_of("0 by 1", 0)
    expect read_file_bytes("out") is none

    write_file("in", woodcut.pack(Picture.blank(9, 0)))
    expect run_command("{command} --max-bytes 0 in out") == CommandResult {}
    expect read_file_bytes("out") == some(copy "P4\n9 0\n".bytes)
  })
}

test "--max-bytes can be 2^56, and no more" with scenarios {
  command = each("unpack", "salvage")
  scenarios.run(main, autostart: false, () => {
    write_file("in", woodcut.pack(lattice(), 32))
    refusal = run_command("{command} --max-bytes 72057594037927937 in out")
    expect refusal.exit_code == 2 and refusal.stderr.contains("--max-bytes")
    expect read_file_bytes("out") is none

    expect run_command("{command} --max-bytes 72057594037927936 in out") == CommandResult {}
    expect read_file_bytes("out") == some(concat(["P4\n64 100\n", lattice().bytes]))
  })
}

test "data that's refused for its checksum leaves an older output file as it was" with scenarios {
  (command, band_height) = each(("unpack", some(32)), ("salvage", none))
  var packed = woodcut.pack(lattice(), band_height)
  packed[packed.size - 1] ^= 1
  scenarios.run(main, autostart: false, () => {
    write_file("in", packed)
    write_file("out", "old")
    expect run_command("{command} in out") == CommandResult {
      exit_code: 1,
      stderr: "error: the packed woodcut is damaged: it fails its checksum\n",
    }

    expect read_file_bytes("out") == some(copy "old".bytes)
  })
}
