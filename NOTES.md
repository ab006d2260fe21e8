# Notes

## Open questions
- **Is `Fe3+` a count or a charge?** SPEC.md gives no notation, and `Fe3+` and `NH4+` have the same shape. We refuse both, and ask for `Fe^3+`, `NH4^+` or raised and lowered digits, since a guess is the very mistake that this library is for.
- **Does the brief style have to be unambiguous too?** We take it that it does. It leaves out words, but nothing that tells two formulas apart.
- **Is an exact match enough for a name?** SPEC.md only says that it's needed. We ask for more, as README.md lists, so that `SO3` isn't called sulfite. But a salt doesn't show its ions' charges, and we don't work them out. So `K2MnO4` is called permanganate if the tutor has a rule for that and none for manganate.

## Rules that must always hold
1. I never hear a count as a charge, or a charge as a count. If the writing could mean either, I'm told so.
2. In the detailed style, I hear every element, count, charge and bracket, once and in the order written.
3. I hear a familiar name only for exactly the atoms, in exactly the arrangement, that my tutor gave it to.
4. Each phrase points at exactly the characters that it came from.
5. Two different equations never get the same words, in either style, whatever rules my tutor writes.
6. I can reach every part of an equation by exploring, and always get back.
7. No equation or rule file, however broken, crashes my reading program.
