# Notes

## Rules that must always hold
1. I never hear a count as a charge, or a charge as a count. If the writing could mean either, I'm told so. A plain number that touches a plus after it is never spoken as a count.
2. In the detailed style, I hear every element, count, charge and bracket, once and in the order written. Each name that starts also ends, with just its own symbols between, in the whole and in every part.
3. I hear a familiar name only for exactly the atoms, in exactly the arrangement, that my tutor gave it to. I never hear a name when a longer name that overlaps it could be used instead.
4. Each phrase points at exactly the characters that it came from.
5. Two different equations never get the same words, in either style, whatever rules my tutor writes and whatever numbers they hold. Rules under which two strings of phrases sound alike never compile, however long the strings.
6. I can reach every part of an equation by exploring, and always get back.
7. No equation or rule file, however broken, crashes my reading program.
8. I never hear a condition as a reactant or a product. In either style, under any rules, I hear where an arrow's conditions start and end, and each side sounds just as it would without them. Two pairs of square brackets that touch an arrow are never heard as part of a product.
9. I never hear a quantity's number or sign as a count, a charge or a coefficient, or its unit as an element.
10. In either style, I hear each n or x that stands for a number once, in its place.

Rules 1 to 7 cover an arrow's conditions too, and a number in any of these rules may be an n or an x.

## Other rules that a user would notice
These are the ones that neither SPEC.md nor README.md gives.

### Formulas
- A plus that touches the start of another formula joins the two, so `Zn+2HCl`, `Zn+nHCl` and `H₂+O₂` are sums. But it's refused if it touches a plain count, as in `(CH2)n+O2`, or if it touches an uncharged formula and leads to a negative ion, since the sum `HF+OH-` has the shape of the salt `Na+Cl-`. Any other plus that touches a formula is a charge.
- A charge has one sign, after its number, so `Ca++` and `SO4-2` are refused.
- A number can't be zero or have a leading zero, apart from a coefficient such as `0.5`. That catches `C02`. A quantity may be zero, as in `0 °C` and `0.0 °C`, but `05 K` is refused.
- A formula can't have spaces in it. A period is never a hydrate's dot, since it could be a decimal point.
- A Roman numeral from I to IX, in brackets that touch a formula, is always taken for an oxidation state, so `Pb(I)2` has to be written `PbI2`. One without brackets is made of whole symbols, so `FeIIn` is read. The symbol before it may itself be I or V, so `III` and `Fe2III` are refused at their last two letters.

### n and x
- A plain n or x meets a sign or a bracket as plain digits do, so `(CH2)n+`, `[Fe(CN)6]n-` and `->[C2H4]n` are refused. A charge's own digits may follow the letter, as in `Sₓ²⁻`.
- An n or an x that begins a word of small letters is no number, as in `neon`, but `ne-` is n electrons. On an arrow, it's a number only as a count or after a hydrate's dot, and a keyword may go with that formula, as in `conc. NOₓ`.
- For refusing `Cn`, a formula includes all that dots attach to it, so `H2O·nCn` is refused. Each condition on an arrow is a formula of its own.
- How a letter is said depends on the rules, and not on the equation. Where it needs a label, that's the tutor's detailed words for a count or a coefficient. If n and x could only be misheard together, it's x that gives way. The words for a charge, a fraction or a quantity can clash with a letter either with their number or without it.

### Conditions on an arrow
- A square bracket that touches an arrow and has no partner is refused as never closed. A pair with no conditions has to be exactly the `[]` of `[][under]`, without blanks.
- A word runs up to a blank, a comma or a closing square bracket. So `conc.H2SO4` is one unknown word, and `UV(g)` is a formula. An `e` that no letter or period follows is an electron.
- A keyword can't go with an electron, a quantity or another keyword, so `e- catalyst` and `UV light` are refused. A word that's both a keyword and a unit is the unit after a number.
- A quantity's minus is any of `-`, `−` and `–`, and has to touch its number. A number after a hydrate's dot is a coefficient, so `C·8K` has potassium.

### Familiar names
- A name that can't be used doesn't silence shorter ones, except that none begins where a tied one does. So `BiOHSO4` has names for `BiO` and `HSO4` despite one for `BiOH`, and `K4[Fe(CN)6]` has cyanide if two names for `[Fe(CN)6]` tie. But `K(NH4Br)` has no ammonium if two for `NH4Br` do.
- An ion of one element needs its charge to be named, even if its rule writes that element several times, as in `NNN^-`.
- A count between a salt and a charge leaves the salt's halves their names, so `[Fe(HSO4)2]^+` has sulfate.

### Speaking and exploring
- A written charge is always spoken with its number, even after a name in the brief style, so `Na+` has "charge plus 1". A count of 1 is spoken only if it's written.
- Numbers are given as digits, for the voice to say in its own language. Parts' labels and error messages are always in English, and so are the number words that a rule can't use.
- Plus signs and counts aren't parts of their own. They're spoken with the side, atom or group that they belong to. Likewise, a keyword is spoken with its condition, and the commas and brackets of conditions with their arrow.

### Rule files and mistakes
- A line of a rule file ends at any of Unicode's line breaks, including a carriage return alone.
- A symbol, a group, a keyword or a unit can have only one rule, and a rule for one spelling of an arrow covers all of them.
- A formula that's refused in an equation is refused in a rule too, so a `group` can't be `CsVI3`.
- Two strings of phrases that sound the same count against the rules, or against a letter, even if no equation would produce them. Case, punctuation and marks that have no letter don't count as a difference.
- `start` and `end` can have the same words only if no rule names an ion or a group, or if just their brief words are the same. Otherwise the last line that gives either is blamed.
- Only one mistake in an equation or a rule file is reported, and it isn't always the earliest.
