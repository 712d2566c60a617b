// Reading the options, and refusing a bad one.
import server/scenarios { CommandResult, run_command }
import ../main { with_tool }
import ./expected { left_out_by }

test "every option in bytes takes a unit" with scenarios {
  with_tool(() => {
    expect run_command("in --align 1K --page 2M --max-size 1G --max-table 1K --region 2M").stdout
      .starts_with("1 class, aligned to 1024, on pages of 2097152\n")
  })
}

test "a size drops any fraction of a byte" with scenarios {
  expected = """
    2 classes, aligned to 16, on pages of 4096
    class  size  requests  rounding  pages/slab  blocks/slab  slabs
        0    32        10        80           1          128      1
        1  1136         3        30           1            3      1

    bytes             predicted  measured    share
    requested              3618      3618   44.17%
    lost to rounding        110       110    1.34%
    unused in slabs        4464      4464   54.49%
    all slabs              8192      8192  100.00%
    measured in a region of 8192 bytes, in 1 round

    lookup table of 72 bytes: class = table[(size + 15) >> 4]
      0*3 1*69
    the classes serve only requests of at most 1126 bytes

    """
  with_tool(() => {
    expect run_command("--max-size 1.1K", input: "24 10\n1126 3\n1127 2\n")
      == CommandResult { stdout: expected, stderr: left_out_by("--max-size", 2) }
  })
}

test "an option that's given twice takes its last value" with scenarios {
  expected = """
    3 classes, aligned to 8, on pages of 4096
    class  size  requests  rounding  pages/slab  blocks/slab  slabs
        0     8       100         0           1          512      1
        1    32        90       480           1          128      1
        2   104        10        40           1           39      1

    bytes             predicted  measured    share
    requested              4200      4200   34.18%
    lost to rounding        520       520    4.23%
    unused in slabs        7568      7568   61.59%
    all slabs             12288     12288  100.00%
    measured in a region of 12288 bytes, in 1 round

    lookup table of 14 bytes: class = table[(size + 7) >> 3]
      0*2 1*3 2*9

    """
  with_tool(() => {
    expect run_command("-n 1 -a 64 --classes 3 -a 8", input: "8 100\n24 50\n30 40\n100 10\n")
      == CommandResult { stdout: expected }
  })
}

test "a page may be as small as the alignment, and as large as 1G" with scenarios {
  with_tool(() => {
    expect run_command("in --page 16").exit_code == 0
    expect run_command("in --no-test --page 1G").exit_code == 0
    expect run_command("in --no-test --page 2G").exit_code == 2
  })
}

test "options out of range are refused" with scenarios {
  with_tool(() => {
    for options in ["-a 0", "-a 24", "-n 0", "--page 1000", "--page 8", "--max-pages 0"] {
      result = run_command("in {options}")
      expect result.exit_code == 2 and result.stdout == ""
    }
  })
}

test "a required size that isn't a positive multiple of the alignment is refused" with scenarios {
  with_tool(() => {
    for list in ["64,100", "0", "-16", "64,", "x", "1.0001K", "64 --require 8", "64 -a 128"] {
      result = run_command("--require {list}", input: "24 10\n")
      expect result.exit_code == 2 and result.stdout == "" and result.stderr.contains("--require")
    }
  })
}

test "a bound that isn't a percentage is refused" with scenarios {
  with_tool(() => {
    for bound in ["100.01", "-1", "12.345", "25%", "x"] {
      result = run_command("in --max-step {bound}")
      expect result.exit_code == 2 and result.stdout == "" and result.stderr.contains("--max-step")
    }
  })
}
