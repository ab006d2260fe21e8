# Speaking rules for a first course in chemistry.
# A rule gives "brief words | detailed words", or just one wording for both styles.

# The commonest elements are letters in the brief style. The rest keep their names.
element H: H | hydrogen
element C: C | carbon
element N: N | nitrogen
element O: O | oxygen
element P: P | phosphorus
element S: S | sulfur
element Al: aluminum
element R: R | R group  # Not an element, but our textbook writes it like one.

bracket (: open | open parenthesis
bracket ): close | close parenthesis

arrow ->: makes | reacts to make
arrow <=>: in balance with | is in equilibrium with

condition conc.: concentrated
condition catalyst: catalyst

state (aq): aqueous | dissolved in water

ion NH4^+: ammonium
ion H3O^+: hydronium
ion OH^-: hydroxide
ion CN^-: cyanide
ion SCN^-: thiocyanate
ion NO2^-: nitrite
ion NO3^-: nitrate
ion SO3^2-: sulfite
ion SO4^2-: sulfate
ion CO3^2-: carbonate
ion HCO3^-: bicarbonate | hydrogen carbonate
ion PO4^3-: phosphate
ion MnO4^-: permanganate
ion Cr2O7^2-: dichromate

group H2O: water
group CO2: carbon dioxide
group NH3: ammonia
group K2MnO4: potassium manganate
