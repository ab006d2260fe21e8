# Chemistry Read Aloud
This library turns chemical formulas and equations into unambiguous words for a blind student. Screen readers tend to garble formulas, and lose the difference between a count and a charge.

The student's tutor writes rules for how to say each element, bracket, familiar ion and arrow, in a brief style and a detailed one. The student's reading program, which is written in C, gives the library those rules and an equation. It gets back the words to say, with a tree for exploring the equation part by part. The program keeps the keyboard and the voice.

These are the words with the sample rules in examples/tutor.rules:

| Written | Brief | Detailed |
|-|-|-|
| `Fe^3+` | iron charge plus 3 | iron, positive charge 3 |
| `Fe3^+` | iron 3 charge plus 1 | iron count 3, positive charge 1 |
| `Ca(OH)2` | calcium hydroxide 2 | calcium, open parenthesis, start hydroxide, oxygen, hydrogen, end hydroxide, close parenthesis count 2 |

## Try it
hosts/c/reader.c is a small reading program, which prints a line for each thing to say. Run these commands in the top folder to build it, give it an equation and press the keys `innisw`. The first can take a minute or two, since it checks the proofs and runs the tests.
```sh
stet release chemspeak.stet --lib c -o out
cc -O2 -iquote out hosts/c/reader.c out/libchemspeak.a -o out/reader
echo innisw | out/reader examples/tutor.rules 'Ca(OH)2(s) -> Ca^2+ + 2OH-'
```
The reader says the whole equation, and then answers each key:
```text
equation, with 3 parts: calcium hydroxide 2 solid makes calcium charge plus 2 plus 2 hydroxide charge minus 1
left side, 1 of 3, with 1 part: calcium hydroxide 2 solid
arrow, 2 of 3: makes
right side, 3 of 3, with 2 parts: calcium charge plus 2 plus 2 hydroxide charge minus 1
formula, 1 of 2, with 2 parts: calcium charge plus 2
formula, 1 of 2, with 2 parts: calcium, positive charge 2
calcium, written Ca
positive charge 2, written ^2+
```
Leave out `echo innisw |` to press the keys yourself. The down arrow or `i` goes into a part, and up or `o` goes out. Right or `n` goes to the next part, and left or `p` to the previous one. `s` switches the style, `w` gives each phrase with its writing, and `q` quits.

## Call it from C
This program compiles one rule, reads `Na2SO4` and prints `sodium 2 sulfate`. Build it in the same way as the reader.
```c
#include <stdio.h>
#include <string.h>
#include "chemspeak.h"

static chemspeak_Bytes bytes(const char *text) { return (chemspeak_Bytes){(const uint8_t *)text, strlen(text)}; }

int main(void) {
  chemspeak_RulesOrRuleError rules = chemspeak_compile(bytes("ion SO4^2-: sulfate"));
  if (rules.kind != chemspeak_RulesOrRuleError_ok) return 1;  // rules.failed has a line and a message.

  chemspeak_ReadingOrEquationError reading = chemspeak_read(&rules.ok, bytes("Na2SO4"));
  if (reading.kind != chemspeak_ReadingOrEquationError_ok) return 1;  // reading.failed has a source and a message.

  chemspeak_Speech speech = chemspeak_Reading_speak(&reading.ok, chemspeak_whole, chemspeak_Style_brief).value;
  printf("%.*s\n", (int)speech.words.size, speech.words.data);  // sodium 2 sulfate

  chemspeak_drop_Speech(&speech);
  chemspeak_drop_Reading(&reading.ok);
  chemspeak_drop_Rules(&rules.ok);
}
```
Each of `speech.phrases` has its words and their `source`, which counts UTF-8 bytes of the equation. To explore, begin at `chemspeak_whole`. `chemspeak_Reading_step` moves to another part, and `chemspeak_Reading_describe` says what it is. Parts are the same in both styles. Free each result, including a failure, with its `chemspeak_drop_` function. Texts don't end in a zero byte.

## Writing equations
| For | Write |
|-|-|
| Counts | `H2O`, `H₂O` |
| Charges | `SO4^2-`, `SO4^{2-}`, `SO₄²⁻`, and a bare sign after a letter or a bracket, as in `Na+` |
| Brackets | `( )`, `[ ]` and `{ }`, to any depth |
| Coefficients | `2H2O`, `1/2 O2`, `0.5 O2` |
| Unknown numbers | `(C2H4)n`, `NOₓ`, `nC2H4`, `Fe2O3·xH2O` |
| Hydrates, states and electrons | `CuSO4·5H2O` or `CuSO4*5H2O`; `(s)`, `(l)`, `(g)`, `(aq)`; `e-` |
| Arrows | `->` or `→`, `<-` or `←`, `<=>` or `⇌`, `⇄`, `<->` or `↔`, and `=` after a space or a state |

`Fe3+` and `NH4+` are refused, since the number could be a count or a charge. Write `Fe^3+` and `NH4^+`. `Na+Cl-` is refused too, since it could be a sum or a salt. Write `Na + Cl-` or `(Na+)(Cl-)`. So is any plus that touches both a count in plain digits before it and a formula, coefficient or electron after it, as in `Fe3+(H2O)6` and `H2+O2`. Write `(Fe^3+)(H2O)6` and `H2 + O2`. But `Ag+(NH3)2` has no such count, and is read as a sum.

Bonds, isotopes such as `¹⁴C` and oxidation states such as `Fe(III)`, `Fe[III]` and `Fe{III}` are refused as well, but `14C` and `U235` are read as they stand. Without brackets, an oxidation state is any II, III, IV, VI, VII or VIII straight after an element's symbol, as in `FeIII`. So `CuI` is read with iodine, and `CsVI3` has to be written `Cs(VI3)`.

### n and x for a number
A plain `n` or `x` can be any coefficient, or the count straight after a closing bracket. A lowered `ₙ` or `ₓ` can be any count. A plain letter straight after an element's symbol is part of that symbol, so `Sn` is tin and `NOx` is refused. Write `NOₓ`. The letter is all of its number, so `2nH2O`, `CₙH₂ₙ` and `n/2 O2` are refused. It's never the number of a charge or a quantity, and a `group` or `ion` rule can't have one.

`Cn` is copernicium, so it's refused in a formula that also has an n or an x as a count or after a hydrate's dot, as in `Cn(H2O)n`. Write `Cₙ(H2O)n`. Copernicium itself can't be in such a formula. Other symbols that end in n are read as they stand, as in `Zn(OH)n`.

The letter is spoken where its number would be, unless the rules have words that it could be taken for. The sample rules call nitrogen "N", so with them a brief `(C2H4)n` ends in "close count n", and `nO2` is "coefficient n O 2". If the rules clash even with those words, an equation with that letter is refused as `misheard_letter`.

### Conditions on an arrow
Conditions go in square brackets that touch any arrow: `->[over]`, `->[over][under]` or `->[][under]`. Commas separate them, and each is one of these:

| Condition | Write |
|-|-|
| A formula or electron, with no coefficient before it | `MnO2`, `H+`, `H2O(g)`, `e-` |
| A quantity, in `°C`, `K`, `atm`, `bar` or `kPa` | `298K`, `-78 °C`, `1.5 bar` |
| A keyword | `Δ`, `∆` or `heat`; `hν`, `hv` or `light`; `UV` |
| A formula with one keyword, and a blank between | `conc. H2SO4` and `Ni catalyst`, with the sample rules |

A keyword is a whole word in its exact case, and wins over a formula. An `n` or an `x` that begins a condition begins a word. Rules can add keywords and units, which mean nothing outside conditions. With the sample rules, `->[Fe][450 °C, 200 atm]` is "makes using iron also using 450 degrees Celsius comma 200 atmospheres end arrow". The detailed style says "over the arrow" and "under the arrow". An arrow's part holds a part for each condition, which holds its formula's parts.

A formula can begin with a square bracket too, so what comes after the one or two pairs of brackets settles what they are. Before a blank and then a coefficient, formula or electron, they're conditions. One pair before a charge or a state is a formula, as in `->[Cu(NH3)4]^2+`. Anything else is refused, as in `->[Ni]C2H6`, `->[UV][Ag(NH3)2]+`, `->[Co(NH3)6]Cl3` and `->[MnO2]`. Write `->[Ni] C2H6`, `->[UV] [Ag(NH3)2]+` and `-> [Co(NH3)6]Cl3`. So `->[Cu(NH3)4][PtCl4](s)` needs a space after its arrow too.

## Writing rules
A rule file is UTF-8 text, with a rule on each line, and `#` begins a comment. A rule gives `brief words | detailed words`, or one wording for both. Whatever has no rule keeps its built-in English words. examples/tutor.rules is a file to start from.
```text
element H: H | hydrogen
ion SO4^2-: sulfate
group H2O: water
bracket (: open | open parenthesis
arrow ->: makes | reacts to make
state (aq): aqueous | dissolved in water
condition conc.: concentrated
unit h: hours
word count: | subscript
```
`word` is for `count`, `coefficient`, `over`, `positive`, `negative`, `plus`, `dot`, `electron`, and the `start` and `end` around a name. For conditions, it has `above`, `below`, `comma`, `done` and a quantity's `minus`. Only a brief count or coefficient can go without words. `element` can also add a symbol, such as `R`. `condition` and `unit` add a keyword or a unit, or reword a built-in one in all its spellings. A new one is made of the letters A to Z, in either case, and a keyword may end in a period.

Rules that give two things the same words don't compile. If `C` is "C" and `O` is "O", then `Co` can't be "C O". Words can't have numbers in them, since "iron three" would sound like a count. Nor can they be just a word that sounds like one, so an arrow can be "goes to" but not "to".

A familiar name needs the rule's atoms, counts and brackets, in the rule's order, and:
- A `group` is named when it's a whole formula or all that's in a pair of brackets, and has no charge.
- An `ion` is named in those places when it has the rule's charge, so `SO3` and `NO2^+` aren't sulfite and nitrite.
- An ion of several elements is also named without its charge, in brackets that stand beside something else, as in `Al2(SO4)3`, or as half of a salt. A salt is a positive half and then a negative one, each of which is one such ion, one element or one bracketed group. No charge may come straight after it, or with only closing brackets between. So `NaOH` has hydroxide, but `CH3OH` doesn't, and `HSO4^-` and `[Fe(HSO4)]^2+` have no sulfate.

Where two names fit and overlap, the longer is used, wherever it starts. Length is the number of elements, counts and brackets. If they're the same length, neither is used.

The library doesn't work out how atoms are bonded, or charges that aren't written, so a name can mislead. With the sample rules, `C6H4(NO2)2` has nitrite. To correct that, name the longer group, since the longest name is the one that's used. The sample has the last two of these, without which `K2MnO4` would have permanganate and `Fe(SCN)3` cyanide.
```text
group C6H4(NO2)2: dinitrobenzene
group K2MnO4: potassium manganate
ion SCN^-: thiocyanate
```

## Limits
Besides those above, a student gets no warning of these:
- `Mn+` is manganese with a charge of 1, and never a metal of charge n.
- A charge that's written sign first can be heard as a sum, as in `Fe+3(H2O)6`.
- A space decides between a catalyst and a product, so `->[Co(NH3)6] Cl3` has a catalyst, and `-> [Pt]H2` has platinum in its product.
- An abbreviation that spells elements is heard as those, as in `->[NBS]` and `AcOH`.
- A bond with a space before it is an arrow, so `CH2 = CH2` is an equation.
- An oxidation state after a count is heard as elements, so `Fe2IIO3` has iodine.
- A state in capitals is an element, so `H2O(S)` has sulfur.
- A second pair of brackets hides a charge from a name, so a `group NO2` is named in `[(NO2)]^+`.
- Words that are spelled differently count as different, so "CO" compiles beside "C" and "O", and "car-bon" beside "carbon".
- Some Roman numerals are let into a rule's words, as in "copper I" and "iron XII", and a voice may say them as numbers.

## How sure is it?
Each heading is something that a student relies on. What's **proved** holds for every equation and rule file that the library accepts. What's **only tested** has been tried on examples, and could be wrong for others.

### I hear all that's written
**Proved:**
- Reading skips nothing but blanks. Every other character belongs to one symbol, which is what its characters spell.
- In the detailed style, each symbol is spoken once, in order, and points at its own characters. No rule can leave a count, a charge or a bracket without detailed words.
- The brief style speaks each symbol once and in order too, apart from those that a spoken name stands for. Those are the name's atoms, and any round brackets that hold just them and have a count.
- The only letters that are read as a number are n and x, and only as all of a count or a coefficient, never in a fraction. Each is spoken once and in its place in either style, and no name can hide one.
- The voice is given just those phrases, in order, with a space, or a comma and a space, between them. What is said here about speaking holds for any part, as well as for the whole.

**Only tested:** The proofs take on trust the built-in words, and the spellings of brackets, states, dots, arrows, the plus and the electron. They don't cover reading the rule file, or looking up a symbol's words in it. They know that words aren't empty, but not that they can be heard and don't sound like a number.

### I don't hear a count as a charge
**Proved:**
- A count or a charge has just the number and the sign that are written, and a sign alone is a charge of 1. Each is spoken with its number, unless a brief name stands for it, and no rule can leave a charge as a bare number.
- Plain digits, or a plain n or x, are a count only if they touch a formula, and a coefficient only if they don't. They're never a count if a plus, or a charge that's just a sign, comes straight after them. So `Fe3+` is never guessed at.
- A bare sign is a charge only if it touches a formula and has no other formula or `>` straight after it. Such a plus is never read as a sum.

**Only tested:** The tests try salts, bonds and oxidation states that could be misread, such as `Na+Cl-`, and expect each to be spoken as it was meant or else refused.

### A familiar name means just its own atoms
**Proved:**
- A name is given only for the exact atoms, counts and brackets of its rule, with no further count or other charge straight after them. It points at what it stands for.
- A name is never cut from the middle of a formula, and what's in a pair of brackets counts as a formula here. Only a positive ion is cut from the start. Only a negative one is cut from the end, and it has no charge after it, even past closing brackets.
- An ion's name is never given to a whole formula that has neither a charge nor brackets around it.
- Names never overlap. Of those that were found to fit, one is left out only for a name that overlaps it and is at least as long, or for a tie that begins where it does.
- In the detailed style, each name in a part starts and ends, with just its own symbols between. A part that's inside a name is spoken without names.

**Only tested:** The proofs don't show that a name is found wherever it should be, that its length is measured rightly, or that neither of two that tie is used. Nor do they cover the other conditions on names, such as what the other half of a salt may be, that a charge after a salt stops its positive half being named, and when an ion is named in brackets. The tests compare all of those with a separate model, on over 30,000 formulas and on generated rules.

### I don't hear a condition as a reactant or a product
**Proved:**
- Conditions start only after an arrow, and always end. Every keyword, quantity and comma is between their start and their end. Every call checks that they hold no sum or arrow.
- In either style, the start, the end and each keyword, quantity and comma is spoken in every part that holds it. No name can hide one, and no rule can leave one without words.
- A condition that begins with a plain number, after any minus sign, is one quantity and nothing else. It's one phrase, with the sign and digits that are written and then its unit's words. So none of it is spoken as a count, a charge, a coefficient or an element.

**Only tested:** The proofs don't cover whether the brackets on an arrow are conditions or a formula, which closing bracket is their own, or that a keyword wins over a formula. Two pairs are never heard as part of a product in over 60,000 texts, and each side sounds as it would without the conditions in over 2,000 equations. In over 20,000 short conditions, a formula is read, named, explored and refused as it is alone, except that the message for a stray space asks for a comma.

### Different equations sound different
**Proved:**
- In either style, no two different strings of phrases have the same words, however long they are, once their numbers are left out. That covers every symbol, keyword, unit and name, whether its words are the tutor's or built in.
- If a style has "n" or "x" among its words, and either letter can still be read as a number, the same holds with every number left in. There, all digits are taken to sound alike.

**Only tested:** That different equations get different words isn't itself proved. The proofs don't tell one run of digits from another, or show that a string of phrases has only one equation. They also trust how a phrase is split into words, and how a letter is said. The tests try every small equation from sets of symbols that cover every kind, each pair of kinds of rule with the same words, generated rule files, and rules that borrow the words around an n or an x. Words are compared by spelling, so the library can't know that "sea" sounds like "C".

### I can't get lost while I explore
**Proved:** Every part can be reached. Moving in or along can be undone, and moving out ends at the whole.

**Only tested:** The proofs don't cover where parts begin and end, which of them are inside a name, or their labels.

### My equation is read, or I'm told why not
**Proved:** Every call ends and none panics, even for input that's refused. C still has to pass valid pointers and enum values, and running out of memory aborts it. No limit on time or memory is proved.

**Only tested:**
- The proofs don't say which equations are accepted, or which message a refused one gets. The tests try each kind of ending and beginning that a formula can have, around a plus, a dot and each typed arrow, with and without spaces.
- In about 150,000 short texts, an n or an x is accepted just where it should be, with the names and parts that a digit would have. Where `Cn` is refused is tried on over 50,000 pairs of formulas. Other tests cover which rules leave a letter plain, give it a label or refuse it.
- The C reader is tested by a script that presses its keys.

## How fast is it?
With the sample rules, an equation of 120,000 characters is read in about 0.2 s. That grows with the number of rules for ions and groups, to about 10 s with 10,000. Compiling takes a few milliseconds for the sample, 0.04 s for 1,000 rules and 3 s for 10,000. Rules that have "n" or "x" as a word are searched again, which can about triple that, or more if a letter has to be refused.
