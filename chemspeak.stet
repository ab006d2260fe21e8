// Turns chemical formulas and equations into unambiguous words, for a program in C to speak.
