# Reviews

## 2027-01-07, at 4083cd8
I called the released library from C. Words are in the brief style unless I say otherwise.

### What I tried
- About 350 texts by hand, including the ticket's refusals and most of its readings. They had charges, pluses, arrows, hydrates, conditions, n and x, and writing that only looks like those.
- 40,000 equations built from a known answer, comparing the detailed words and positions of every part. All that were read were right, and no two shared brief words. The 1,772 refusals were all for a plain count before a lone raised sign.
- 2,800 random rule files full of "n" and "x", each with 9,800 small equations. No two equations sounded alike.
- 500,000 random texts with broken UTF-8, null and empty input, parts out of range, and four threads sharing one set of rules. Nothing crashed.
- Fourteen shapes of deep or wide equation, of about 1 MB, each took under 1 s. 10,000 rules compiled in 1 s, or 4 s if both letters had to be refused.

### Bugs
Both need unusual rules, and neither happens with the sample.

**1. Rules compile under which two equations get the same words, and a charge is heard as a count.**
```text
word count: sub
word coefficient: times
word positive: sub n hydrogen sub
```
- Input: `O^2+` and `OₙH2`, with those rules.
- Right answer: the rules are refused, or else `OₙH2` is, as it is without the second line. NOTES.md's rule 5 says that two equations never get the same words, "whatever rules my tutor writes", and its rule 1 that a charge is never heard as a count.
- What it did: both are "oxygen sub n hydrogen sub 2".
- In the detailed style, the one line `word positive: charge plus | count n hydrogen count` is enough, and the two differ only by a comma. A fraction does it too: `word over: over | hydrogen plus coefficient n hydrogen plus coefficient` makes `1/2 O` sound like `1H + nH + 2O`.

**2. A shorter name is used where a longer one fits.**
```text
ion ClO4^-: perchlorate
ion CuCl^+: chlorocopper
```
- Input: `CuClO4`, with those rules in either order.
- Right answer: "copper perchlorate", as it is without the second line. NOTES.md says that the longest name that fits is used, and README.md tells tutors to rely on that.
- What it did: "chlorocopper oxygen 4".
- Likewise, NOTES.md says that neither of two names of the same length is used. But with `ion BiO^+: bismuthyl` and `ion OCl^-: hypochlorite`, which each fit alone, `BiOCl` is "bismuthyl chlorine". That one happens to be good chemistry.

### For the owner to decide
These follow from limits in README.md or NOTES.md, but a student gets no warning. They use the sample rules, unless others are given.
- **An n can become an element.** The general formula of a carbohydrate, `Cn(H2O)n`, is "copernicium water count n". `Mn+`, for a metal of charge n, is "manganese charge plus 1".
- **The sample doesn't say a plain "n",** as the ticket asks. `(CH2)n` ends in "close count n". That's the open question in NOTES.md.
- **A charge can be heard as a sum.** `Fe+3(H2O)6` is "iron plus 3 water 6", and `Ag+(NH3)2` is "silver plus ammonia 2".
- **A space decides between a catalyst and a product.** `CoCl3 + 6NH3 ->[Co(NH3)6] Cl3` makes "using cobalt ammonia 6 end arrow chlorine 3", and `H2 -> [Pt]H2` has platinum in its product.
- **An abbreviation can be heard as elements.** `->[NBS]` is "using N boron S", and `AcOH` is "actinium hydroxide".
- **A name can mislead.** `RNO2` is "R nitrite", `CH3CH(OH)CH3` has hydroxide, and `(SCN)2` has cyanide despite the rule for thiocyanate.
- **Some bonds, oxidation states and isotopes are read.** `CH2 = CH2` is an equation, `Fe2IIO3` is "iron 2 iodine iodine O 3", and `14CO2` is "14 carbon dioxide".
- **Words that are spelled differently count as different.** `element Co: CO` compiles beside "C" and "O". So does `element Co: car-bon` beside "carbon", since a hyphen counts as a space.

## 2027-01-07, at 81b4a2e
A second review of the same code, through the released C library, looking where the first didn't. I found no new bug. The two above are still there.

### What I tried
- The tree. For 30,000 equations built from a known answer, with conditions, hydrates, n and x, all 1.4 million parts had the right kind, parent, label and position. Each part's detailed phrases were its share of the whole's, without names if it was inside one.
- NOTES.md's rule 11, against a build of 3aaec97, from before n and x. I gave both 780,000 short texts under three rule files, one with keywords and units such as `n`, `x` and `nH`. The old build read about 23,000 under each, and all kept their words, positions and parts. Every refusal pointed at whole characters.
- About 80 rule files by hand, with other line ends, other scripts, hidden characters, the sample twice over, keywords that look like elements, and ions that have brackets or tie. About 150 texts by hand, with typing slips and notations that aren't supported.
- Freeing the text, the rule file and the rules before speaking a reading, under valgrind. There were no errors or leaks.
- The reader on a terminal, with arrow keys, Escape, Control-C and Control-D. It put the terminal back each time. It also coped with a piped or missing rule file, and README.md's C example runs.
- Speaking every part of five shapes of equation, of up to 640 KB. Time grew with the size, and stayed under 2 s. 8,000 keywords and units, or 8,000 names with words in common, compiled in under 3 s.

### For the owner to decide
Nobody is warned of these. They use the sample rules, unless others are given.
- **A condition can be heard as part of a product.** In `Ag+ + 2NH3 ->[UV][Ag(NH3)2]+`, the product begins "open square uranium vanadium close square", and `Fe^3+ + SCN- <=>[H+][Fe(SCN)]^2+` has its acid in the product. A space between the two pairs of brackets puts that right. The ticket for conditions asked for this, but it's at odds with NOTES.md's rule 8, and the same slip in `->[Ni]C2H6` is refused.
- **A second pair of brackets hides a charge from a name.** With `group NO2: nitrogen dioxide`, `[NO2]^+` has no name, but `[(NO2)]^+` has nitrogen dioxide. The charge is still spoken. README.md says that a group is named when it "has no charge".
- **Some Roman numerals get into words.** `ion Cu^2+: copper II` is refused as sounding like a count, but `ion Cu^+: copper I`, `group V2O5: vanadium V oxide` and `element Fe: iron XII` compile. Whether they mislead depends on the voice.
- **A state in capitals is an element.** `H2O(S)` is "H 2 O open S close", with sulfur.
- **A rule's mistake can be put on another line.** With `word start: begin` and `word end: begin`, the file is refused at an ion's line, and the message compares that ion with itself.
