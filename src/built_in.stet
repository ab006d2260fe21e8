// The words that are used wherever the tutor gives none.

import ./notation { Mark, Subject }

// A mark's brief words, and its detailed ones.
pub table words_for_mark(mark: Mark) -> (Str, Str) {
  :count        => ("", "count")
  :positive     => ("charge plus", "positive charge")
  :negative     => ("charge minus", "negative charge")
  :coefficient  => ("", "coefficient")
  :over         => ("over", "over")
  :electron     => ("electron", "electron")
  :dot          => ("dot", "combined with")
  :plus         => ("plus", "plus")
  :open_round   => ("open", "open round bracket")
  :close_round  => ("close", "close round bracket")
  :open_square  => ("open square", "open square bracket")
  :close_square => ("close square", "close square bracket")
  :open_curly   => ("open curly", "open curly bracket")
  :close_curly  => ("close curly", "close curly bracket")
  :solid        => ("solid", "as a solid")
  :liquid       => ("liquid", "as a liquid")
  :gas          => ("gas", "as a gas")
  :aqueous      => ("aqueous", "in aqueous solution")
  :forward      => ("gives", "reacts to give")
  :backward     => ("from", "is formed from")
  :equilibrium  => ("in equilibrium with", "is in equilibrium with")
  :both_ways    => ("to and from", "gives and is formed from")
  :resonance    => ("resonates with", "is in resonance with")
  :equals       => ("equals", "is equal to")
  :start        => ("start", "start")
  :end          => ("end", "end")
  :above        => ("using", "over the arrow")
  :below        => ("also using", "under the arrow")
  :comma        => ("comma", "comma")
  :done         => ("end arrow", "end arrow")
  :minus        => ("minus", "minus")
}

// The words for each keyword and unit, in both styles.
pub const words_on_arrow: Map<Subject, Text> = Map.of_pairs([
  (:keyword("heat"), "heat"),
  (:keyword("light"), "light"),
  (:keyword("UV"), "ultraviolet"),
  (:unit("°C"), "degrees Celsius"),
  (:unit("K"), "kelvin"),
  (:unit("atm"), "atmospheres"),
  (:unit("bar"), "bar"),
  (:unit("kPa"), "kilopascals"),
])

// IUPAC's English names, in order of atomic number.
const periodic_table = """
  H hydrogen, He helium, Li lithium, Be beryllium, B boron, C carbon, N nitrogen, O oxygen,
  F fluorine, Ne neon, Na sodium, Mg magnesium, Al aluminium, Si silicon, P phosphorus, S sulfur,
  Cl chlorine, Ar argon, K potassium, Ca calcium, Sc scandium, Ti titanium, V vanadium,
  Cr chromium, Mn manganese, Fe iron, Co cobalt, Ni nickel, Cu copper, Zn zinc, Ga gallium,
  Ge germanium, As arsenic, Se selenium, Br bromine, Kr krypton, Rb rubidium, Sr strontium,
  Y yttrium, Zr zirconium, Nb niobium, Mo molybdenum, Tc technetium, Ru ruthenium, Rh rhodium,
  Pd palladium, Ag silver, Cd cadmium, In indium, Sn tin, Sb antimony, Te tellurium, I iodine,
  Xe xenon, Cs caesium, Ba barium, La lanthanum, Ce cerium, Pr praseodymium, Nd neodymium,
  Pm promethium, Sm samarium, Eu europium, Gd gadolinium, Tb terbium, Dy dysprosium, Ho holmium,
  Er erbium, Tm thulium, Yb ytterbium, Lu lutetium, Hf hafnium, Ta tantalum, W tungsten,
  Re rhenium, Os osmium, Ir iridium, Pt platinum, Au gold, Hg mercury, Tl thallium, Pb lead,
  Bi bismuth, Po polonium, At astatine, Rn radon, Fr francium, Ra radium, Ac actinium, Th thorium,
  Pa protactinium, U uranium, Np neptunium, Pu plutonium, Am americium, Cm curium, Bk berkelium,
  Cf californium, Es einsteinium, Fm fermium, Md mendelevium, No nobelium, Lr lawrencium,
  Rf rutherfordium, Db dubnium, Sg seaborgium, Bh bohrium, Hs hassium, Mt meitnerium,
  Ds darmstadtium, Rg roentgenium, Cn copernicium, Nh nihonium, Fl flerovium, Mc moscovium,
  Lv livermorium, Ts tennessine, Og oganesson
  """

// Each element's name, by its symbol.
pub const element_names: Map<Text, Text> = read_periodic_table()

fn read_periodic_table() -> Map<Text, Text> {
  var names = Map<Text, Text>()
  for entry in periodic_table.split(',') {
    if entry.trim().cut(' ') is (symbol, some(name)) { names[symbol] = name }
  }

  names
}
