import server/scenarios { CommandResult, read_file_bytes, run_command, write_file }

const landscape: [u8] = embed "../tests/kept/landscape.pbm"

test "a PBM file comes back as it was" with scenarios {
  scenarios.run(main, autostart: false, () => {
    write_file("in.pbm", landscape)
    expect run_command("pack in.pbm packed") == CommandResult {}
    expect run_command("unpack packed out.pbm") == CommandResult {}
    expect read_file_bytes("out.pbm") == some(copy landscape)
  })
}

test "a header may have comments, and a row may look like a space" with scenarios {
  scenarios.run(main, autostart: false, () => {
    write_file("in.pbm", "P4\n# by hand\n8  2\n #")
    expect run_command("pack in.pbm packed") == CommandResult {}
    expect run_command("unpack packed out.pbm") == CommandResult {}
    expect read_file_bytes("out.pbm") == some(copy "P4\n8 2\n #".bytes)
  })
}

test "bad input saves nothing" with scenarios {
  packed = woodcut.pack(woodcut.Picture.blank(each(8, 0), 2))
  scenarios.run(main, autostart: false, () => {
    for pbm in ["P1\n1 1\n0", "P4\n8 x\n", "P4\n8 4294967296\n", "P4\n8 2\na", "P4\n8 2\nabc"] {
      write_file("in", pbm)
      expect run_command("pack in out").exit_code == 1
    }

    write_file("in", packed[..packed.size - 1])
    expect run_command("unpack in out") == CommandResult {
      exit_code: 1,
      stderr: "error: the packed woodcut is damaged: it ends too soon\n",
    }

    expect read_file_bytes("out") is none
  })
}

test "a picture with no dots is converted at once, however long its other side" with scenarios {
  scenarios.run(main, autostart: false, () => {
    for pbm in ["P4\n0 4294967295\n", "P4\n4294967295 0\n"] {
      write_file("in.pbm", pbm)
      expect run_command("pack in.pbm packed") == CommandResult {}
      expect run_command("unpack packed out.pbm") == CommandResult {}
      expect read_file_bytes("out.pbm") == some(copy pbm.bytes)
    }
  })
}
