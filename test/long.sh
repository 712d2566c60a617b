#!/bin/sh
# Runs long tests in the built program, and checks what it announces, and when.
set -eu

# Takes the number of requests and the bytes of slabs.
announcement() {
  echo "sizeclass: a long test is starting (requests: $1, bytes of slabs: $2); --no-test skips it"
}

# Takes a number of lines, and then the arguments. Stops the program once that many have come through
# a pipe from its standard error, and saves them in err. Fails if they don't come while it runs.
first_errors() {
  lines=$1
  shift
  timeout 10 "$PROGRAM" "$@" > out 2> pipe &
  head -n "$lines" pipe > err
  kill "$!" || { echo "the test wasn't announced while it ran"; exit 1; }
  wait
  diff /dev/null out
}

# This test would take a quarter of an hour, and is announced at once.
mkfifo pipe
echo '16 100000000000' > endless
first_errors 1 endless
announcement 100000000000 1600000000000 | diff - err

# The line follows the one about requests that were left out, and doesn't count those.
echo '5000 7' >> endless
first_errors 2 endless --max-size 4K --format c
diff - err <<END
sizeclass: requests left out by --max-size: 7
$(announcement 100000000000 1600000000000)
END

# The same goes for requests that were trimmed.
echo '3000 2' >> endless
first_errors 3 endless --max-size 4K --trim 2
diff - err <<END
sizeclass: requests left out by --max-size: 7
sizeclass: requests left out by --trim: 2
$(announcement 100000000000 1600000000000)
END

# The fewest requests that are long. The test still makes them all.
echo '16 100000001' | "$PROGRAM" > out 2> err
announcement 100000001 1600004096 | diff - err
diff - out <<'END'
1 class, aligned to 16, on pages of 4096
class  size   requests  rounding  pages/slab  blocks/slab   slabs
    0    16  100000001         0           1          256  390626

bytes              predicted    measured    share
requested         1600000016  1600000016  100.00%
lost to rounding           0           0    0.00%
unused in slabs         4080        4080    0.00%
all slabs         1600004096  1600004096  100.00%
measured in a region of 268435456 bytes, in 6 rounds

lookup table of 2 bytes: class = table[(size + 15) >> 4]
  0*2
END

# One slab more than 2 GiB. The header is the same as with no test.
echo '4096 524289' > in
"$PROGRAM" in --format c --no-test > untested
"$PROGRAM" in --format c > out 2> err
announcement 524289 2147487744 | diff - err
diff untested out

# A line that can't be written changes neither the output nor the exit code.
if [ -w /dev/full ]; then
  "$PROGRAM" in --format c > out 2> /dev/full
  diff untested out
fi
