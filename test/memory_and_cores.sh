#!/bin/sh
# Checks that working memory stays near one grid whatever the shape, and that the bytes and the
# cells are the same on any number of cores. Each call gets a process of its own.
set -eu

if [ ! -r /proc/self/status ]; then
  echo "It reads peak memory from Linux's /proc." > "$SKIP_FILE"
  exit 0
fi

folder=$(mktemp -d)
trap 'rm -rf "$folder"' EXIT
stet build bench/one_call.stet -o "$folder/one_call"
cd "$folder"
status=0

# Takes the most memory that a call may work in, as a percentage of the grid, and then the call.
expect_memory() {
  limit=$1
  shift
  report=$(STET_CORES=4 ./one_call "$@")
  if [ "${report% *}" -gt "$limit" ]; then
    echo "$* worked in ${report% *}% of a grid, and may have $limit%" >&2
    status=1
  fi
}

# Takes the limits for compressing and for decompressing, and then the grid.
expect_memory_both_ways() {
  compressing=$1 decompressing=$2
  shift 2
  expect_memory "$compressing" compress "$@"
  expect_memory "$decompressing" decompress "$@"
}

# Each limit is about a quarter of a grid more than was measured.
expect_memory_both_ways 45 35 ocean 256 256 256 0.01
expect_memory_both_ways 65 50 ocean 4096 4096 1 0.01
expect_memory_both_ways 50 40 ocean 2 2 4194304 0.01
expect_memory_both_ways 75 70 ocean 3 1398101 4 0.01
expect_memory_both_ways 105 100 ocean 16777216 1 1 0.01

# Noise with no error allowed is the worst case, since the slabs are nearly as large as the grid.
expect_memory_both_ways 125 40 noise 256 256 256 0
expect_memory_both_ways 140 60 noise 2896 2896 2 0
expect_memory_both_ways 130 100 noise 16777216 1 1 0
expect_memory_both_ways 155 85 noise 1864135 3 3 0

# A relative limit makes no grid of logarithms, nor of signs.
expect_memory_both_ways 45 35 density 256 256 256 0 --fraction 0.01
expect_memory_both_ways 65 50 cloud 4096 4096 1 0.000001 --fraction 0.01
expect_memory_both_ways 105 80 turbulence 16777216 1 1 0 --fraction 0.01
expect_memory_both_ways 140 85 noise 1864135 3 3 0 --fraction 0

# With a floor, the coarser levels are drafted twice.
expect_memory_both_ways 55 35 cloud 256 256 256 0.000001 --fraction 0.01
expect_memory_both_ways 140 60 noise 2896 2896 2 0.00000001 --fraction 0.0000001
expect_memory_both_ways 135 80 noise 16777216 1 1 0.00000001 --fraction 0.0000001

# Values are trimmed to their bounds where they lie.
expect_memory_both_ways 45 35 cloud 256 256 256 0.00001 --lowest 0

# A grid that's over the size limit is refused before its memory is taken. This one has 512 MiB.
./one_call compress nans 512 512 512 0 > /dev/null
peak=$(STET_CORES=4 ./one_call refuse nans 512 512 512 0)
if [ "$peak" -ge $((64 * 1024)) ]; then
  echo "refusing a grid as too large took $peak KiB, and has to stay under 64 MiB" >&2
  status=1
fi

# Prints the checksums of the compressed bytes and of the cells that they give.
checksums() {
  cores=$1
  shift
  written=$(STET_CORES=$cores ./one_call compress "$@") || exit
  rebuilt=$(STET_CORES=$cores ./one_call decompress "$@") || exit
  echo "${written#* } ${rebuilt#* }"
}

expect_same_on_any_cores() {
  on_one=$(checksums 1 "$@")
  for count in 2 3 4 16; do
    on_several=$(checksums "$count" "$@")
    if [ "$on_several" != "$on_one" ]; then
      echo "$* gave $on_one on one core, and $on_several on $count" >&2
      status=1
    fi
  done
}

expect_same_on_any_cores turbulence 40 40 40 0.001
expect_same_on_any_cores noise 3001 300 1 0
expect_same_on_any_cores ocean 256 256 130 0.01  # This one is rebuilt in place.
expect_same_on_any_cores cloud 40 40 40 0.000001 --fraction 0.01
expect_same_on_any_cores density 256 256 130 0 --fraction 0.01
expect_same_on_any_cores cloud 256 256 130 0.00001 --lowest 0

exit $status
