# Chemistry Read Aloud
A library for C programs. It compiles a tutor's speaking rules, and turns chemical formulas and equations into unambiguous words, with a tree for exploring them part by part. Your program keeps the keyboard and the voice.

| Written | Brief | Detailed |
|-|-|-|
| `Fe^3+` | iron charge plus 3 | iron, positive charge 3 |
| `Fe3^+` | iron 3 charge plus 1 | iron count 3, positive charge 1 |
| `Ca(OH)2` | calcium hydroxide 2 | calcium, open parenthesis, start hydroxide, oxygen, hydrogen, end hydroxide, close parenthesis count 2 |

## Try it
```sh
stet release chemspeak.stet --lib c -o out
cc -O2 -iquote out hosts/c/reader.c out/libchemspeak.a -o out/reader
out/reader examples/tutor.rules 'Ca(OH)2(s) -> Ca^2+ + 2OH-'
```
The reader prints a line for each thing to say. The down arrow goes into a part, up goes out, and left and right go along. `s` switches the style, `w` gives each phrase with its writing, and `q` quits.

## Call it from C
```c
#include <stdio.h>
#include <string.h>
#include "chemspeak.h"

static chemspeak_Bytes bytes(const char *text) { return (chemspeak_Bytes){(const uint8_t *)text, strlen(text)}; }

int main(void) {
  chemspeak_RulesOrRuleError rules = chemspeak_compile(bytes("ion SO4^2-: sulfate"));
  if (rules.kind != chemspeak_RulesOrRuleError_ok) return 1;  // rules.failed has a line and a message.

  chemspeak_ReadingOrEquationError reading = chemspeak_read(&rules.ok, bytes("Na2SO4"));
  if (reading.kind != chemspeak_ReadingOrEquationError_ok) return 1;  // reading.failed has a source and a message.

  chemspeak_Speech speech = chemspeak_Reading_speak(&reading.ok, chemspeak_whole, chemspeak_Style_brief).value;
  printf("%.*s\n", (int)speech.words.size, speech.words.data);  // sodium 2 sulfate

  chemspeak_drop_Speech(&speech);
  chemspeak_drop_Reading(&reading.ok);
  chemspeak_drop_Rules(&rules.ok);
}
```
Each of `speech.phrases` has its words and their `source`, which counts UTF-8 bytes of the equation. To explore, begin at `chemspeak_whole`. `chemspeak_Reading_step` moves to another part, and `chemspeak_Reading_describe` says what it is. Parts are the same in both styles. Free each result, including a failure, with its `chemspeak_drop_` function. Texts don't end in a zero byte.

## Writing equations
| For | Write |
|-|-|
| Counts | `H2O`, `H₂O` |
| Charges | `SO4^2-`, `SO4^{2-}`, `SO₄²⁻`, and a bare sign after a letter or a bracket, as in `Na+` |
| Brackets | `( )`, `[ ]` and `{ }`, to any depth |
| Coefficients | `2H2O`, `1/2 O2`, `0.5 O2` |
| Hydrates, states and electrons | `CuSO4·5H2O` or `CuSO4*5H2O`; `(s)`, `(l)`, `(g)`, `(aq)`; `e-` |
| Arrows | `->` or `→`, `<-` or `←`, `<=>` or `⇌`, `⇄`, `<->` or `↔`, and `=` after a space |

`Fe3+` and `NH4+` are refused, since the number could be a count or a charge. Write `Fe^3+` and `NH4^+`. Bonds, isotopes and oxidation states are refused too, and there's no way to write a condition over an arrow.

## Writing rules
A rule file is UTF-8 text, with a rule on each line, and `#` begins a comment. A rule gives `brief words | detailed words`, or one wording for both. Whatever has no rule keeps its built-in English words. examples/tutor.rules is a file to start from.
```text
element H: H | hydrogen
ion SO4^2-: sulfate
group H2O: water
bracket (: open | open parenthesis
arrow ->: makes | reacts to make
state (aq): aqueous | dissolved in water
word count: | subscript
```
`word` is for `count`, `coefficient`, `over`, `positive`, `negative`, `plus`, `dot`, `electron`, and the `start` and `end` around a name. Only a brief count or coefficient can go without words. `element` can also add a symbol, such as `R`.

Rules that could be misheard don't compile. If `C` is "C" and `O` is "O", then `Co` can't be "C O". Words can't have numbers in them, since "iron three" would sound like a count.

A familiar name needs the rule's atoms, counts and brackets, in the rule's order, and:
- A `group` is named when it's a whole formula or all that's in a pair of brackets, and has no charge.
- An `ion` is named in those places when it has the rule's charge, so `SO3` and `NO2^+` aren't sulfite and nitrite.
- An ion of several elements is also named without its charge, in brackets that stand beside something else, as in `Al2(SO4)3`, or as half of a salt. A salt is a positive half and then a negative one, each of which is one such ion, one element or one bracketed group. So `NaOH` has hydroxide, and `CH3OH` doesn't.

## How sure is it?
**Proved, for every equation and rule file:**
- In the detailed style, each symbol that was found is spoken once, in order, and points at the characters where it was found. That holds for the whole and for any part. Counts and charges are spoken with their digits, and no rule can take away the words for a count, a charge or a bracket.
- In either style, a phrase whose role is `name` is only ever given for the exact atoms, counts and brackets of its rule, with no further count or other charge straight after them. It points at those atoms, or at them and one symbol on each side, which is meant for their brackets.
- Every part can be reached. Moving in or along can be undone, and moving out ends at the whole.
- The library never panics. C still has to pass valid pointers and enum values, and running out of memory aborts it.

**Only tested:**
- Which equations are accepted, and finding the symbols in their text, which includes telling a count from a charge. So are reading the rule file, looking up a symbol's words in it, and putting a name's words together.
- That different equations get different words. Compiling checks each rule file for that, and the tests try every small equation and many generated rule files. The check compares spellings, so it can't know that "sea" sounds like "C".
- The rest of the brief style, the other conditions on names, where parts begin and end, joining the phrases into one text, and the C reader.

With the sample rules, an equation of 120,000 characters is read in about 0.2 s. Compiling takes a few milliseconds for those, 0.04 s for 1,000 rules and 3 s for 10,000.
