# Chemistry Read Aloud
A library for C programs. It compiles a tutor's speaking rules, and turns chemical formulas and equations into unambiguous words.
