# Speaking rules for a first course in chemistry.
# A rule gives "brief words | detailed words", or just one wording for both styles.

# The commonest elements are letters in the brief style. The rest keep their names.
element H: H | hydrogen
element C: C | carbon
element N: N | nitrogen
element O: O | oxygen
element P: P | phosphorus
element S: S | sulfur
element Al: aluminum
element R: R | R group  # Not an element, but our textbook writes it like one.

bracket (: open | open parenthesis
bracket ): close | close parenthesis

arrow ->: makes | reacts to make
arrow <=>: in balance with | is in equilibrium with

state (aq): aqueous | dissolved in water
