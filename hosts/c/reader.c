// A small reading program. Its voice is standard output, with a line for each thing to say.
#include <stdio.h>
#include <string.h>

#include "chemspeak.h"

// The library's texts don't end in a zero byte.
static void say(chemspeak_Text text) { fwrite(text.data, 1, text.size, stdout); }

static void say_equation(const chemspeak_Reading *reading, chemspeak_Style style) {
  chemspeak_Speech speech = chemspeak_Reading_speak(reading, style);
  say(speech.words);
  putchar('\n');
  chemspeak_drop_Speech(&speech);
}

// The library counts bytes, and a listener counts characters.
static size_t character_number(const char *text, int64_t offset) {
  size_t number = 1;
  for (int64_t at = 0; at < offset; at++) number += (text[at] & 0xc0) != 0x80;
  return number;
}

static int read_aloud(const chemspeak_Rules *rules, const char *equation) {
  chemspeak_Bytes text = {(const uint8_t *)equation, strlen(equation)};
  chemspeak_ReadingOrEquationError reading = chemspeak_read(rules, text);
  if (reading.kind == chemspeak_ReadingOrEquationError_failed) {
    printf("at character %zu, ", character_number(equation, reading.failed.source.start));
    say(reading.failed.message);
    putchar('\n');
    chemspeak_drop_EquationError(&reading.failed);
    return 1;
  }

  say_equation(&reading.ok, chemspeak_Style_brief);
  say_equation(&reading.ok, chemspeak_Style_detailed);
  chemspeak_drop_Reading(&reading.ok);
  return 0;
}

int main(int argc, char **argv) {
  if (argc != 2) {
    fputs("usage: reader EQUATION\n", stderr);
    return 2;
  }

  chemspeak_Rules rules;
  chemspeak_built_in_rules(&rules);
  int status = read_aloud(&rules, argv[1]);
  chemspeak_drop_Rules(&rules);
  return status;
}
