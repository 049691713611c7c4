// A stand-in for a subtitle editor. It wraps each line of its input to a number of terminal
// columns, and a line that starts with + adds a name to the dictionary. If it's given lists of
// leaders and followers, it wraps by phrase and prints the flaws.
#include <csignal>
#include <cstdlib>
#include <fstream>
#include <iostream>

#include "thaibreak.hpp"

// A real editor would ask its font. Here each character takes a column, apart from the Thai marks
// that sit above or below a letter.
static double columns(std::string_view line) {
  double width = 0;
  for (size_t at = 0; at < line.size(); at++) {
    if ((line[at] & 0xc0) == 0x80) continue;  // This byte continues a character.
    std::string_view letter = line.substr(at, 3);
    bool is_mark = letter == "\u0e31" || ("\u0e34" <= letter && letter <= "\u0e3a") ||
                   ("\u0e47" <= letter && letter <= "\u0e4e");
    if (!is_mark) width++;
  }
  return width;
}

static void show(std::string_view text, const thaibreak::Layout &layout) {
  std::cout << "breaks:   ";
  size_t start = 0;
  for (auto place : layout.breaks) {
    std::cout << text.substr(start, place.line_end - start) << '|';
    start = place.next_start;
  }
  std::cout << text.substr(start) << '\n';

  for (auto stretch : layout.unknown) std::cout << "unknown:  " << stretch.in(text) << '\n';
  const char *label = layout.fit == thaibreak::Fit::too_wide ? "too wide: " : "fits:     ";
  for (auto line : layout.lines) {
    std::cout << label << line.in(text) << '\n';
    label = "          ";
  }
}

static const char *flaw_name(thaibreak::Flaw flaw) {
  switch (flaw) {
    case thaibreak::Flaw::speakers: return "speakers";
    case thaibreak::Flaw::unknown: return "unknown";
    case thaibreak::Flaw::near_unknown: return "near unknown";
    case thaibreak::Flaw::phrase: return "phrase";
    case thaibreak::Flaw::lopsided: return "lopsided";
  }
  std::abort();
}

static void show_with_flaws(std::string_view text, const thaibreak::PhraseLayout &layout) {
  show(text, layout);
  for (auto flaw : layout.flaws) std::cout << "flaw:     " << flaw_name(flaw) << '\n';
}

static std::string read_file(const std::string &path) {
  std::ifstream file(path, std::ios::binary);
  std::string contents;
  for (std::string line; std::getline(file, line);) contents += line + '\n';
  if (!file.eof()) throw std::runtime_error(path + ": can't be read");
  return contents;
}

// Returns false if any line was refused. It stops early if the output can't be written.
static bool edit(thaibreak::Dictionary &dictionary, double width, bool is_by_phrase) {
  bool is_clean = true;
  for (std::string line; std::cout && std::getline(std::cin, line);) {
    if (!line.empty() && line.back() == '\r') line.pop_back();
    try {
      if (!line.empty() && line.front() == '+') {
        std::string name = line.substr(1);
        std::cout << (dictionary.add(name) ? "added:    " : "known:    ") << name << '\n';
      } else if (is_by_phrase) {
        show_with_flaws(line, dictionary.wrap_by_phrase(line, width, columns));
      } else {
        show(line, dictionary.wrap(line, width, columns));
      }
    } catch (const thaibreak::Error &error) {
      std::cout << "refused:  " << error.what() << '\n';
      is_clean = false;
    }
  }
  return is_clean;
}

int main(int count, char **arguments) {
  char *end = nullptr;
  bool is_by_phrase = count == 5;
  double width = count == 3 || is_by_phrase ? std::strtod(arguments[2], &end) : 0;
  if (!(width > 0) || *end != '\0') {
    std::cerr << "usage: demo WORD_LIST COLUMNS [LEADERS FOLLOWERS] < SUBTITLES\n";
    return 2;
  }

  std::signal(SIGPIPE, SIG_IGN);  // A closed pipe is then reported like any other failed write.
  try {
    thaibreak::Dictionary dictionary(read_file(arguments[1]));
    if (is_by_phrase) {
      std::string leaders = read_file(arguments[3]), followers = read_file(arguments[4]);
      dictionary.set_phrase_lists(leaders, followers);
    }
    bool is_clean = edit(dictionary, width, is_by_phrase);
    if (!std::cout.flush()) {
      std::cerr << "the output can't be written\n";
      return 1;
    }
    return is_clean ? 0 : 1;
  } catch (const thaibreak::ListError &error) {
    const char *path = arguments[error.list == thaibreak::PhraseList::leaders ? 3 : 4];
    std::cerr << path << ": " << error.what() << '\n';
  } catch (const thaibreak::Error &error) {
    std::cerr << arguments[1] << ": " << error.what() << '\n';
  } catch (const std::runtime_error &error) {
    std::cerr << error.what() << '\n';
  }
  return 1;
}
