#!/bin/sh
# Builds the library for C, and runs the reading program against it.
set -eu

stet build --lib c chemspeak.stet -o dist/c
cc -O2 -Wall -Wextra -Werror -iquote dist/c hosts/c/reader.c dist/c/libchemspeak.a -o dist/reader

# Runs the reader with the given arguments, and compares what it says with standard input.
check() {
  status=0
  dist/reader "$@" > dist/said.txt || status=$?
  echo "exit $status" >> dist/said.txt
  diff -u - dist/said.txt
}

check 'SO₄²⁻' <<END
sulfur oxygen 4 charge minus 2
sulfur, oxygen count 4, negative charge 2
exit 0
END

check 'H₂O + Fe3+' <<END
at character 9, this could be a count or a charge, so put a caret where the charge begins
exit 1
END
