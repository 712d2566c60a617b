// The test in a region, and its refusals.
import server/scenarios { CommandResult, run_command }
import ../main { with_tool }
import ./expected {
  left_out_by, limit_line, refused_for_region, refused_for_slab, refused_for_table,
}

test "the region's size can be chosen, and the test can be skipped" with scenarios {
  with_tool(() => {
    expect run_command("in --region 8K").stdout.contains("a region of 8192 bytes, in 2 rounds\n")
    expect run_command("in --region 1K") == refused_for_slab(4096)

    untested = run_command("--no-test", input: "15 1000000000000000").stdout
    expect untested.contains("lost to rounding   1000000000000000         -    6.25%\n")
    expect untested.contains("not tested\n")
  })
}

test "a heap that's larger than the region is measured in rounds" with scenarios {
  expected = """
    2 classes, aligned to 16, on pages of 4096
    class  size  requests  rounding  pages/slab  blocks/slab  slabs
        0    32       300      2400           1          128      3
        1   112        50       600           1           36      2

    bytes             predicted  measured    share
    requested             12200     12200   59.57%
    lost to rounding       3000      3000   14.65%
    unused in slabs        5280      5280   25.78%
    all slabs             20480     20480  100.00%
    measured in a region of 8192 bytes, in 3 rounds

    lookup table of 8 bytes: class = table[(size + 15) >> 4]
      0*3 1*5

    """
  with_tool(() => {
    expect run_command("--region 8K", input: "24 300\n100 50\n")
      == CommandResult { stdout: expected }
    expect run_command("--region 4K", input: "24 300\n5000 1\n") == refused_for_slab(8192)
  })
}

test "a header is tested too, unless the test is skipped" with scenarios {
  with_tool(() => {
    expect run_command("in --format c --region 1K") == refused_for_slab(4096)
    expect run_command("in --format c --region 1K --no-test") == run_command("in --format c")
  })
}

test "a region that's too large to address is refused, but only if the heap would fill it"
    with scenarios {
  with_tool(() => {
    expect run_command("-a 1 --region 1000000000G", input: "1 {1 << 60}")
      == refused_for_region(1073741824000000000)
    expect run_command("in --region 1000000000G") == run_command("in")
  })
}

test "a test that's skipped or refused isn't announced, nor are requests that were left out"
    with scenarios {
  with_tool(() => {
    long = "16 {1 << 50}\n"
    skipped = run_command("--no-test", input: long)
    expect skipped.exit_code == 0 and skipped.stderr == ""
    expect run_command("--max-table 1", input: long) == refused_for_table("2 bytes")
    expect run_command("--region 1K", input: long) == refused_for_slab(4096)
    expect run_command("--region {1 << 49}", input: long) == refused_for_region(1 << 49)
    expect run_command("--max-size 8", input: long + "8\n") == CommandResult {
      stdout: run_command("", input: "8\n").stdout + limit_line(8),
      stderr: left_out_by("--max-size", 1 << 50),
    }
  })
}
