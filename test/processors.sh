#!/bin/sh
# Checks that the bytes and the cells of a relative limit, and of bounds, are the same with the
# widest vectors that this machine has, without AVX-512, and with no vectors at all.
set -eu

if [ ! -r /proc/self/status ]; then
  echo "bench/one_call.stet reads Linux's /proc." > "$SKIP_FILE"
  exit 0
fi

folder=$(mktemp -d)
trap 'rm -rf "$folder"' EXIT
stet build bench/one_call.stet -o "$folder/widest"
stet build bench/one_call.stet --no-avx512 -o "$folder/narrower"
stet build bench/one_call.stet --dev -o "$folder/scalar"
cd "$folder"

# Prints the checksums of the compressed bytes and of the cells that they give.
checksums() {
  build=$1
  shift
  written=$("./$build" compress "$@") || exit
  rebuilt=$("./$build" decompress "$@") || exit
  echo "${written#* } ${rebuilt#* }"
}

expect_same_in_each_build() {
  expected=$(checksums widest "$@")
  for other in narrower scalar; do
    found=$(checksums "$other" "$@")
    if [ "$found" != "$expected" ]; then
      echo "$* gave $expected with the widest vectors, and $found in the $other build" >&2
      exit 1
    fi
  done
}

expect_same_in_each_build density 100 70 50 0 --fraction 0.000001
expect_same_in_each_build cloud 100 70 50 0.000001 --fraction 0.01
expect_same_in_each_build turbulence 100 70 50 0.001 --fraction 0.01
expect_same_in_each_build cloud 101 70 50 0.00001 --lowest 0
