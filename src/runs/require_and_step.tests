// The designs that --require and --max-step give.
import server/scenarios { CommandResult, run_command }
import ../main { with_tool }
import ./expected { Header, left_out_by }

test "required sizes are classes, with or without requests" with scenarios {
  input = "8 5200\n24 9100\n40 3300\n48 7600\n72 1900\n96 850\n"
    + "136 2400\n200 610\n264 420\n520 330\n1032 95\n3000 60\n"
  expected = """
    7 classes, aligned to 8, on pages of 4096
    class  size  requests  rounding  pages/slab  blocks/slab  slabs
        0    24     14300     83200           2          341     42
        1    48     10900     26400           4          341     32
        2    64         0         0           1           64      0
        3   136      5150    155600           1           30    172
        4   264      1030     39040           2           31     34
        5  1032       425    168960          10           39     11
        6  4096        60     65760           1            1     60

    bytes             predicted  measured    share
    requested           1984120   1984120   77.88%
    lost to rounding     538960    538960   21.15%
    unused in slabs       24632     24632    0.97%
    all slabs           2547712   2547712  100.00%
    measured in a region of 2547712 bytes, in 1 round
    without --require and --max-step, rounding would lose 304240 bytes

    lookup table of 513 bytes: class = table[(size + 7) >> 3]
      0*4 1*3 2*2 3*9 4*16 5*96 6*383

    """
  with_tool(() => {
    expect run_command("-a 8 -n 7 --require 64 --require 4K", input: input)
      == CommandResult { stdout: expected }
  })
}

test "requiring a whole budget of classes scores them" with scenarios {
  input = "0 2\n24 900\n65 300\n128 40\n520 7\n"
  expected = """
    6 classes, aligned to 16, on pages of 4096
    class  size  requests  rounding  pages/slab  blocks/slab  slabs
        0    32       902      7264           1          128      8
        1    64         0         0           1           64      0
        2   128       340     18900           1           32     11
        3   256         0         0           1           16      0
        4   512         0         0           1            8      0
        5  1024         7      3528           1            4      2

    bytes             predicted  measured    share
    requested             49860         -   57.97%
    lost to rounding      29692         -   34.52%
    unused in slabs        6464         -    7.51%
    all slabs             86016         -  100.00%
    not tested
    without --require and --max-step, rounding would lose 11788 bytes

    lookup table of 33 bytes: class = table[(size + 31) >> 5]
      0*2 1 2*2 3*4 4*8 5*16

    """
  with_tool(() => {
    expect run_command("-n 6 --require 1K,32,128,64,256,512,64 --no-test", input: input)
      == CommandResult { stdout: expected }
  })
}

test "a class with no requests has a slab size, which needn't fit in the region" with scenarios {
  input = "48 100\n"
  expected = """
    6 classes, aligned to 16, on pages of 4096
    class   size  requests  rounding  pages/slab  blocks/slab  slabs
        0     48       100         0           1           85      2
        1    896         0         0           1            4      0
        2   1376         0         0           3            8      0
        3   2064         0         0           3            5      0
        4   6160         0         0           2            1      0
        5  32768         0         0           8            1      0

    bytes             predicted  measured    share
    requested              4800      4800   58.59%
    lost to rounding          0         0    0.00%
    unused in slabs        3392      3392   41.41%
    all slabs              8192      8192  100.00%
    measured in a region of 8192 bytes, in 1 round
    without --require and --max-step, rounding would lose 0 bytes

    lookup table of 2049 bytes: class = table[(size + 15) >> 4]
      0*4 1*53 2*30 3*43 4*256 5*1663

    """
  with_tool(() => {
    expect run_command("--require 896,1376,2064,6160,32K --max-pages 3 --region 8K", input: input)
      == CommandResult { stdout: expected }
  })
}

test "the loss without --require is given even if its table would be too large" with scenarios {
  with_tool(() => {
    expect run_command("-n 2 --max-table 9", input: "16\n4096\n").exit_code == 2
    expect run_command("-n 2 --max-table 9 --require 2K", input: "16\n4096\n").stdout
      .contains("round\nwithout --require and --max-step, rounding would lose 0 bytes\n")
  })
}

test "a bound on the steps adds classes between the requests" with scenarios {
  input = "10 100\n40 500\n70 30\n380 20\n"
  expected = """
    6 classes, aligned to 16, on pages of 4096
    class  size  requests  rounding  pages/slab  blocks/slab  slabs
        0    16       100       600           1          256      1
        1    32         0         0           1          128      0
        2    48       500      4000           1           85      6
        3    96        30       780           1           42      1
        4   192         0         0           1           21      0
        5   384        20        80           1           10      2

    bytes             predicted  measured    share
    requested             30700     30700   74.95%
    lost to rounding       5460      5460   13.33%
    unused in slabs        4800      4800   11.72%
    all slabs             40960     40960  100.00%
    measured in a region of 40960 bytes, in 1 round
    without --require and --max-step, rounding would lose 4980 bytes

    lookup table of 25 bytes: class = table[(size + 15) >> 4]
      0*2 1 2 3*3 4*6 5*12

    """
  with_tool(() => {
    expect run_command("-n 6 --max-step 100", input: input) == CommandResult { stdout: expected }
  })
}

test "--require and --max-step go into a header, which stays within --max-size" with scenarios {
  input = "100 50\n1000 3\n1101 9\n"
  header = Header {
    lost: 1472,
    requested: 8000,
    limit: 1100,
    alignment: 64,
    sizes: [64, 128, 192, 256, 320, 384, 448, 512, 576, 640, 704, 768, 832, 896, 960, 1024, 1152],
    pages: [1, 1, 1, 1, 1, 1, 1, 1, 1, 1, 2, 1, 2, 1, 1, 1, 2],
    table: [0, 0, 1, 2, 3, 4, 5, 6, 7, 8, 9, 10, 11, 12, 13, 14, 15, 16, 16],
    shift: 6,
  }

  with_tool(() => {
    expect run_command(
      "-a 64 -n 18 --max-step 12.5 --require 1152 --max-size 1100 --format c",
      input: input,
    ) == CommandResult { stdout: header.text(), stderr: left_out_by("--max-size", 9) }
  })
}
