// Turns chemical formulas and equations into unambiguous words, for a program in C to speak.
//
// Text comes in as bytes, so that text which isn't UTF-8 is an ordinary failure. C would otherwise
// have to check it first, or be aborted.

import ./src/flaws { EquationError }
import ./src/grammar
import ./src/mistakes { RuleError }
import ./src/rules { Rules }
import ./src/wording { Style }
import ./src/speech { Script, Speech }

// An equation that's ready to be spoken. It doesn't refer to the text or the rules that it was
// made from.
pub type Reading { script: Script }

// Compiles the contents of a rule file. Whatever it doesn't mention keeps its built-in words, so
// an empty file will do.
export fn compile(file: [u8]) -> Rules fails RuleError { Rules.compile(file) }

// Reads one formula or equation.
export fn read(rules: Rules, text: [u8]) -> Reading fails EquationError {
  Reading { script: Script(grammar.parse(text), rules) }
}

// Returns the words for the equation, and where each phrase came from.
export fn Reading.speak(self, style: Style) -> Speech { @script.speak(style) }
