#!/bin/sh
# Builds the library for C, and presses keys in the reading program.
set -eu

stet build --lib c chemspeak.stet -o dist/c

# The sanitizer fails a run that leaks a result or uses one after it's freed.
cc -g -fsanitize=address,undefined -fno-sanitize-recover=all -Wall -Wextra -Werror -iquote dist/c \
  hosts/c/reader.c dist/c/libchemspeak.a -o dist/checked_reader

# check RULE-FILE EQUATION KEYS compares what the reader says with standard input. Each run
# takes a few seconds at most, so one that's stopped has hung.
check() {
  status=0
  printf "$3" | timeout 60 dist/checked_reader "$1" "$2" > dist/said.txt 2>&1 || status=$?
  echo "exit $status" >> dist/said.txt
  diff -u - dist/said.txt
}

# This is the example in README.md.
check examples/tutor.rules 'Ca(OH)2(s) -> Ca^2+ + 2OH-' 'innisw\n' <<END
equation, with 3 parts: calcium hydroxide 2 solid makes calcium charge plus 2 plus 2 hydroxide charge minus 1
left side, 1 of 3, with 1 part: calcium hydroxide 2 solid
arrow, 2 of 3: makes
right side, 3 of 3, with 2 parts: calcium charge plus 2 plus 2 hydroxide charge minus 1
formula, 1 of 2, with 2 parts: calcium charge plus 2
formula, 1 of 2, with 2 parts: calcium, positive charge 2
calcium, written Ca
positive charge 2, written ^2+
exit 0
END

check /dev/null 'SO₄²⁻' 'sw' <<END
formula, with 3 parts: sulfur oxygen 4 charge minus 2
formula, with 3 parts: sulfur, oxygen count 4, negative charge 2
sulfur, written S
oxygen, written O
count 4, written ₄
negative charge 2, written ²⁻
exit 0
END

check examples/tutor.rules '2H2 + O2 -> 2H2O' 'oipnnniinswqi' <<END
equation, with 3 parts: 2 H 2 plus O 2 makes 2 water
nothing outside
left side, 1 of 3, with 2 parts: 2 H 2 plus O 2
no previous part
arrow, 2 of 3: makes
right side, 3 of 3, with 1 part: 2 water
no next part
formula, 1 of 1, with 2 parts: 2 water
coefficient, 1 of 2: 2
familiar group, 2 of 2, with 2 parts: water
familiar group, 2 of 2, with 2 parts: start water, hydrogen count 2, oxygen, end water
start water, written H2O
hydrogen, written H
count 2, written 2
oxygen, written O
end water, written H2O
exit 0
END

check examples/tutor.rules 'C ->[Ni catalyst][-78 °C, hν] O' 'inwin' <<END
equation, with 3 parts: C makes using nickel catalyst also using minus 78 degrees Celsius comma light end arrow O
left side, 1 of 3, with 1 part: C
arrow, 2 of 3, with 3 parts: makes using nickel catalyst also using minus 78 degrees Celsius comma light end arrow
makes, written ->
using, written [
nickel, written Ni
catalyst, written catalyst
also using, written ][
minus 78 degrees Celsius, written -78 °C
comma, written ,
light, written hν
end arrow, written ]
condition over the arrow, 1 of 3, with 1 part: nickel catalyst
condition under the arrow, 2 of 3: minus 78 degrees Celsius
exit 0
END

check examples/tutor.rules '(CH₂)ₙ·xH2O' 'isw' <<END
formula, with 2 parts: open C H 2 close count n dot x water
bracketed group, 1 of 2, with 2 parts: open C H 2 close count n
bracketed group, 1 of 2, with 2 parts: open parenthesis, carbon, hydrogen count 2, close parenthesis count n
open parenthesis, written (
carbon, written C
hydrogen, written H
count 2, written ₂
close parenthesis, written )
count n, written ₙ
exit 0
END

# These are the arrow keys down, down, right, left and up, and then Delete.
check examples/tutor.rules 'NaCl' '\033[B\033[B\033OC\033[D\033[A\033[3~' <<END
formula, with 2 parts: sodium chlorine
atom, 1 of 2: sodium
nothing inside
atom, 2 of 2: chlorine
atom, 1 of 2: sodium
formula, with 2 parts: sodium chlorine
down or i goes in, up or o goes out, right or n is next, left or p is previous, s switches the style, w gives each phrase with its writing, and q quits
exit 0
END

check /dev/null 'H₂O + Fe3+' '' <<END
at character 9, this could be a count or a charge, so put a caret where the charge begins
exit 1
END

check /dev/null "$(printf 'H\377')" '' <<END
at character 2, this character isn't part of a formula
exit 1
END

printf '# Sodium\nelement na: sodium\n' > dist/bad.rules
check dist/bad.rules 'H2O' '' <<END
rules, line 2: there's no such symbol or word for this kind of rule: na
exit 1
END

# Equations as long as a command's argument can be, one deep and one wide, on a small stack.
repeat() { awk -v text="$1" -v count="$2" 'BEGIN { while (count--) printf "%s", text }'; }
ulimit -s 1024

check examples/tutor.rules "$(repeat '(' 60000)OH$(repeat ')' 60000)" '' <<END
formula, with 1 part: $(repeat 'open ' 60000)O H$(repeat ' close' 60000)
exit 0
END

check examples/tutor.rules "$(repeat 'Ca(OH)2 +' 14000)H2O" "i$(repeat n 14000)" <<END
equation, with 14,001 parts: $(repeat 'calcium hydroxide 2 plus ' 14000)water
$(seq 14000 | sed 's/.*/formula, & of 14001, with 2 parts: calcium hydroxide 2/')
formula, 14001 of 14001, with 1 part: water
exit 0
END

check examples/tutor.rules "H ->[$(repeat 'conc. OH-,-5 K,' 8000)UV] H" '' <<END
equation, with 3 parts: H makes using $(repeat 'concentrated hydroxide charge minus 1 comma minus 5 kelvin comma ' 8000)ultraviolet end arrow H
exit 0
END

check examples/tutor.rules "H$(repeat '->[K][UV] H' 11000)" '' <<END
equation, with 22,001 parts: H$(repeat ' makes using potassium also using ultraviolet end arrow H' 11000)
exit 0
END

check examples/tutor.rules "$(repeat 'n(OH)x +' 15000)H" '' <<END
equation, with 15,001 parts: $(repeat 'coefficient n open O H close x plus ' 15000)H
exit 0
END

# Each formula has two names that overlap, and the second is the longer.
printf 'ion CuCl^+: chlorocopper\nion ClO4^-: perchlorate\n' > dist/overlap.rules
check dist/overlap.rules "$(repeat 'CuClO4 +' 15000)CuClF" '' <<END
equation, with 15,001 parts: $(repeat 'copper perchlorate plus ' 15000)chlorocopper fluorine
exit 0
END

check examples/tutor.rules "$(repeat 'Cn +(K)n +' 12000)Cn(H2O)n" '' <<END
at character 120001, this is the symbol of copernicium, so for n carbons write Cₙ, with a lowered n
exit 1
END

# One rule's words are another's, over and over, so they only differ at the very end.
printf 'element H: a\nelement O: %s b\n' "$(repeat 'a ' 200000)" > dist/long.rules
check dist/long.rules 'H' '' <<END
formula, with 1 part: a
exit 0
END
