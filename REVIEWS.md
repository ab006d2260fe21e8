# Reviews

## 2027-01-07, at 4083cd8
I called the released library from C. Words are in the brief style unless I say otherwise.

### What I tried
- About 350 texts by hand, including the ticket's refusals and most of its readings. They had charges, pluses, arrows, hydrates, conditions, n and x, and writing that only looks like those.
- 40,000 equations built from a known answer, comparing the detailed words and positions of every part. All that were read were right, and no two shared brief words. The 1,772 refusals were all for a plain count before a lone raised sign.
- 2,800 random rule files full of "n" and "x", each with 9,800 small equations. No two equations sounded alike.
- 500,000 random texts with broken UTF-8, null and empty input, parts out of range, and four threads sharing one set of rules. Nothing crashed.
- Fourteen shapes of deep or wide equation, of about 1 MB, each took under 1 s. 10,000 rules compiled in 1 s, or 4 s if both letters had to be refused.

### Bugs
Both need unusual rules, and neither happens with the sample.

**1. Rules compile under which two equations get the same words, and a charge is heard as a count.**
```text
word count: sub
word coefficient: times
word positive: sub n hydrogen sub
```
- Input: `O^2+` and `OₙH2`, with those rules.
- Right answer: the rules are refused, or else `OₙH2` is, as it is without the second line. NOTES.md's rule 5 says that two equations never get the same words, "whatever rules my tutor writes", and its rule 1 that a charge is never heard as a count.
- What it did: both are "oxygen sub n hydrogen sub 2".
- In the detailed style, the one line `word positive: charge plus | count n hydrogen count` is enough, and the two differ only by a comma. A fraction does it too: `word over: over | hydrogen plus coefficient n hydrogen plus coefficient` makes `1/2 O` sound like `1H + nH + 2O`.

**2. A shorter name is used where a longer one fits.**
```text
ion ClO4^-: perchlorate
ion CuCl^+: chlorocopper
```
- Input: `CuClO4`, with those rules in either order.
- Right answer: "copper perchlorate", as it is without the second line. NOTES.md says that the longest name that fits is used, and README.md tells tutors to rely on that.
- What it did: "chlorocopper oxygen 4".
- Likewise, NOTES.md says that neither of two names of the same length is used. But with `ion BiO^+: bismuthyl` and `ion OCl^-: hypochlorite`, which each fit alone, `BiOCl` is "bismuthyl chlorine". That one happens to be good chemistry.

### For the owner to decide
These follow from limits in README.md or NOTES.md, but a student gets no warning. They use the sample rules, unless others are given.
- **An n can become an element.** The general formula of a carbohydrate, `Cn(H2O)n`, is "copernicium water count n". `Mn+`, for a metal of charge n, is "manganese charge plus 1".
- **The sample doesn't say a plain "n",** as the ticket asks. `(CH2)n` ends in "close count n". That's the open question in NOTES.md.
- **A charge can be heard as a sum.** `Fe+3(H2O)6` is "iron plus 3 water 6", and `Ag+(NH3)2` is "silver plus ammonia 2".
- **A space decides between a catalyst and a product.** `CoCl3 + 6NH3 ->[Co(NH3)6] Cl3` makes "using cobalt ammonia 6 end arrow chlorine 3", and `H2 -> [Pt]H2` has platinum in its product.
- **An abbreviation can be heard as elements.** `->[NBS]` is "using N boron S", and `AcOH` is "actinium hydroxide".
- **A name can mislead.** `RNO2` is "R nitrite", `CH3CH(OH)CH3` has hydroxide, and `(SCN)2` has cyanide despite the rule for thiocyanate.
- **Some bonds, oxidation states and isotopes are read.** `CH2 = CH2` is an equation, `Fe2IIO3` is "iron 2 iodine iodine O 3", and `14CO2` is "14 carbon dioxide".
- **Words that are spelled differently count as different.** `element Co: CO` compiles beside "C" and "O". So does `element Co: car-bon` beside "carbon", since a hyphen counts as a space.
