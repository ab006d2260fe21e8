// A small reading program. It keeps the keyboard and the voice, and gets its words from the library.
// The voice is standard output, with a line for each thing to say.
#include <stdio.h>
#include <stdlib.h>
#include <string.h>
#include <termios.h>
#include <unistd.h>

#include "chemspeak.h"

static const char HELP[] =
    "down or i goes in, up or o goes out, right or n is next, left or p is previous, "
    "s switches the style, w gives each phrase with its writing, and q quits";

enum { CONTROL_C = 3, CONTROL_D = 4, ESCAPE = 27 };

// Where the student is. `part` always comes from the library, so it always exists.
typedef struct {
  const char *equation;
  const chemspeak_Reading *reading;
  int64_t part;
  chemspeak_Style style;
} Cursor;

// The library's texts don't end in a zero byte.
static void say(chemspeak_Text text) { fwrite(text.data, 1, text.size, stdout); }

static void say_part(const Cursor *cursor) {
  chemspeak_Part part = chemspeak_Reading_describe(cursor->reading, cursor->part).value;
  chemspeak_Speech speech = chemspeak_Reading_speak(cursor->reading, cursor->part, cursor->style).value;
  say(part.label);
  fputs(": ", stdout);
  say(speech.words);
  putchar('\n');
  chemspeak_drop_Speech(&speech);
  chemspeak_drop_Part(&part);
}

// A fuller program would send each phrase's characters to a braille display as it's spoken.
static void say_phrases(const Cursor *cursor) {
  chemspeak_Speech speech = chemspeak_Reading_speak(cursor->reading, cursor->part, cursor->style).value;
  for (size_t at = 0; at < speech.phrases.size; at++) {
    const chemspeak_Phrase *phrase = &speech.phrases.data[at];
    say(phrase->words);
    fputs(", written ", stdout);
    fwrite(cursor->equation + phrase->source.start, 1, phrase->source.end - phrase->source.start, stdout);
    putchar('\n');
  }
  chemspeak_drop_Speech(&speech);
}

static void move(Cursor *cursor, chemspeak_Move direction, const char *dead_end) {
  chemspeak_IntOrNone next = chemspeak_Reading_step(cursor->reading, cursor->part, direction);
  if (!next.is_some) {
    puts(dead_end);
    return;
  }

  cursor->part = next.value;
  say_part(cursor);
}

// Reads a key, and gives an arrow key as the letter that does the same.
static int read_key(void) {
  int key = getchar();
  if (key != ESCAPE) return key;
  key = getchar();
  if (key != '[' && key != 'O') return key;

  do key = getchar();
  while (key == ';' || (key >= '0' && key <= '9'));
  return key >= 'A' && key <= 'D' ? "oinp"[key - 'A'] : '?';
}

static void explore(Cursor *cursor) {
  say_part(cursor);
  for (;;) {
    fflush(stdout);
    switch (read_key()) {
      case 'i': move(cursor, chemspeak_Move_inward, "nothing inside"); break;
      case 'o': move(cursor, chemspeak_Move_outward, "nothing outside"); break;
      case 'n': move(cursor, chemspeak_Move_next, "no next part"); break;
      case 'p': move(cursor, chemspeak_Move_previous, "no previous part"); break;
      case 's':
        cursor->style = cursor->style == chemspeak_Style_brief ? chemspeak_Style_detailed : chemspeak_Style_brief;
        say_part(cursor);
        break;
      case 'w': say_phrases(cursor); break;
      case ' ': case '\r': case '\n': break;
      case 'q': case CONTROL_C: case CONTROL_D: case EOF: return;
      default: puts(HELP);
    }
  }
}

// Takes keys as they're pressed. Control-C comes as a key too, so the terminal is always put back.
static void explore_by_keyboard(Cursor *cursor) {
  struct termios saved;
  bool is_terminal = tcgetattr(STDIN_FILENO, &saved) == 0;
  if (is_terminal) {
    struct termios raw = saved;
    raw.c_lflag &= ~(ICANON | ECHO | ISIG);
    raw.c_cc[VMIN] = 1;
    raw.c_cc[VTIME] = 0;
    tcsetattr(STDIN_FILENO, TCSANOW, &raw);
  }

  explore(cursor);
  if (is_terminal) tcsetattr(STDIN_FILENO, TCSANOW, &saved);
}

// The library counts bytes, and a listener counts characters.
static size_t character_number(const char *text, int64_t offset) {
  size_t number = 1;
  for (int64_t at = 0; at < offset; at++) number += (text[at] & 0xc0) != 0x80;
  return number;
}

static int read_aloud(const chemspeak_Rules *rules, const char *equation) {
  chemspeak_Bytes text = {(const uint8_t *)equation, strlen(equation)};
  chemspeak_ReadingOrEquationError reading = chemspeak_read(rules, text);
  if (reading.kind == chemspeak_ReadingOrEquationError_failed) {
    printf("at character %zu, ", character_number(equation, reading.failed.source.start));
    say(reading.failed.message);
    putchar('\n');
    chemspeak_drop_EquationError(&reading.failed);
    return 1;
  }

  Cursor cursor = {equation, &reading.ok, chemspeak_whole, chemspeak_Style_brief};
  explore_by_keyboard(&cursor);
  chemspeak_drop_Reading(&reading.ok);
  return 0;
}

// Returns a file's contents for the caller to free, or NULL with errno set.
static uint8_t *read_file(const char *path, size_t *size) {
  FILE *file = fopen(path, "rb");
  if (!file) return NULL;

  uint8_t *data = NULL;
  bool is_whole = false;
  *size = 0;
  for (size_t capacity = 4096; !is_whole && !ferror(file); capacity *= 2) {
    uint8_t *grown = realloc(data, capacity);
    if (!grown) break;
    data = grown;
    *size += fread(data + *size, 1, capacity - *size, file);
    is_whole = feof(file);
  }

  fclose(file);
  if (is_whole) return data;
  free(data);
  return NULL;
}

static bool load_rules(const char *path, chemspeak_Rules *rules) {
  size_t size;
  uint8_t *file = read_file(path, &size);
  if (!file) {
    perror(path);
    return false;
  }

  chemspeak_RulesOrRuleError compiled = chemspeak_compile((chemspeak_Bytes){file, size});
  free(file);
  if (compiled.kind == chemspeak_RulesOrRuleError_failed) {
    printf("rules, line %lld: ", (long long)compiled.failed.line);
    say(compiled.failed.message);
    putchar('\n');
    chemspeak_drop_RuleError(&compiled.failed);
    return false;
  }

  *rules = compiled.ok;
  return true;
}

int main(int argc, char **argv) {
  if (argc != 3) {
    fputs("usage: reader RULE-FILE EQUATION\n", stderr);
    return 2;
  }

  chemspeak_Rules rules;
  if (!load_rules(argv[1], &rules)) return 1;
  int status = read_aloud(&rules, argv[2]);
  chemspeak_drop_Rules(&rules);
  return status;
}
