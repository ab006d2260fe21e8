#!/bin/sh
# Builds the library for C, and runs the reading program against it.
set -eu

stet build --lib c chemspeak.stet -o dist/c
cc -O2 -Wall -Wextra -Werror -iquote dist/c hosts/c/reader.c dist/c/libchemspeak.a -o dist/reader

# Runs the reader with the given arguments, and compares what it says with standard input.
check() {
  status=0
  dist/reader "$@" > dist/said.txt || status=$?
  echo "exit $status" >> dist/said.txt
  diff -u - dist/said.txt
}

check /dev/null 'SO₄²⁻' <<END
sulfur oxygen 4 charge minus 2
sulfur, oxygen count 4, negative charge 2
exit 0
END

check /dev/null 'H₂O + Fe3+' <<END
at character 9, this could be a count or a charge, so put a caret where the charge begins
exit 1
END

check examples/tutor.rules '2H2 + O2 -> 2H2O' <<END
2 H 2 plus O 2 makes 2 water
coefficient 2, hydrogen count 2, plus, oxygen count 2, reacts to make, coefficient 2, start water, hydrogen count 2, oxygen, end water
exit 0
END

printf '# Sodium\nelement na: sodium\n' > dist/bad.rules
check dist/bad.rules 'H2O' <<END
rules, line 2: there's no such symbol or word for this kind of rule: na
exit 1
END
