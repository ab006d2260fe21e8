// A small reading program. Its voice is standard output, with a line for each thing to say.
#include <stdio.h>
#include <stdlib.h>
#include <string.h>

#include "chemspeak.h"

// The library's texts don't end in a zero byte.
static void say(chemspeak_Text text) { fwrite(text.data, 1, text.size, stdout); }

static void say_equation(const chemspeak_Reading *reading, chemspeak_Style style) {
  chemspeak_Speech speech = chemspeak_Reading_speak(reading, chemspeak_whole, style).value;
  say(speech.words);
  putchar('\n');
  chemspeak_drop_Speech(&speech);
}

// The library counts bytes, and a listener counts characters.
static size_t character_number(const char *text, int64_t offset) {
  size_t number = 1;
  for (int64_t at = 0; at < offset; at++) number += (text[at] & 0xc0) != 0x80;
  return number;
}

static int read_aloud(const chemspeak_Rules *rules, const char *equation) {
  chemspeak_Bytes text = {(const uint8_t *)equation, strlen(equation)};
  chemspeak_ReadingOrEquationError reading = chemspeak_read(rules, text);
  if (reading.kind == chemspeak_ReadingOrEquationError_failed) {
    printf("at character %zu, ", character_number(equation, reading.failed.source.start));
    say(reading.failed.message);
    putchar('\n');
    chemspeak_drop_EquationError(&reading.failed);
    return 1;
  }

  say_equation(&reading.ok, chemspeak_Style_brief);
  say_equation(&reading.ok, chemspeak_Style_detailed);
  chemspeak_drop_Reading(&reading.ok);
  return 0;
}

// Returns a file's contents for the caller to free, or NULL with errno set.
static uint8_t *read_file(const char *path, size_t *size) {
  FILE *file = fopen(path, "rb");
  if (!file) return NULL;

  uint8_t *data = NULL;
  bool is_whole = false;
  *size = 0;
  for (size_t capacity = 4096; !is_whole && !ferror(file); capacity *= 2) {
    uint8_t *grown = realloc(data, capacity);
    if (!grown) break;
    data = grown;
    *size += fread(data + *size, 1, capacity - *size, file);
    is_whole = feof(file);
  }

  fclose(file);
  if (is_whole) return data;
  free(data);
  return NULL;
}

static bool load_rules(const char *path, chemspeak_Rules *rules) {
  size_t size;
  uint8_t *file = read_file(path, &size);
  if (!file) {
    perror(path);
    return false;
  }

  chemspeak_RulesOrRuleError compiled = chemspeak_compile((chemspeak_Bytes){file, size});
  free(file);
  if (compiled.kind == chemspeak_RulesOrRuleError_failed) {
    printf("rules, line %lld: ", (long long)compiled.failed.line);
    say(compiled.failed.message);
    putchar('\n');
    chemspeak_drop_RuleError(&compiled.failed);
    return false;
  }

  *rules = compiled.ok;
  return true;
}

int main(int argc, char **argv) {
  if (argc != 3) {
    fputs("usage: reader RULE-FILE EQUATION\n", stderr);
    return 2;
  }

  chemspeak_Rules rules;
  if (!load_rules(argv[1], &rules)) return 1;
  int status = read_aloud(&rules, argv[2]);
  chemspeak_drop_Rules(&rules);
  return status;
}
