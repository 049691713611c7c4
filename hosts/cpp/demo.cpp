// A stand-in for a subtitle editor. It wraps each line of its input to a number of terminal
// columns, and a line that starts with + adds a name to the dictionary.
#include <csignal>
#include <cstdlib>
#include <fstream>
#include <iostream>

#include "thaibreak.hpp"

// A real editor would ask its font. Here each character takes a column, apart from the Thai marks
// that sit above or below a letter.
static double columns(std::string_view line) {
  double width = 0;
  for (size_t at = 0; at < line.size(); at++) {
    if ((line[at] & 0xc0) == 0x80) continue;  // This byte continues a character.
    std::string_view letter = line.substr(at, 3);
    bool is_mark = letter == "\u0e31" || ("\u0e34" <= letter && letter <= "\u0e3a") ||
                   ("\u0e47" <= letter && letter <= "\u0e4e");
    if (!is_mark) width++;
  }
  return width;
}

static void show(std::string_view text, const thaibreak::Layout &layout) {
  std::cout << "breaks:   ";
  size_t start = 0;
  for (auto place : layout.breaks) {
    std::cout << text.substr(start, place.line_end - start) << '|';
    start = place.next_start;
  }
  std::cout << text.substr(start) << '\n';

  for (auto stretch : layout.unknown) std::cout << "unknown:  " << stretch.in(text) << '\n';
  const char *label = layout.fit == thaibreak::Fit::too_wide ? "too wide: " : "fits:     ";
  for (auto line : layout.lines) {
    std::cout << label << line.in(text) << '\n';
    label = "          ";
  }
}

static std::string read_file(const std::string &path) {
  std::ifstream file(path, std::ios::binary);
  std::string contents;
  for (std::string line; std::getline(file, line);) contents += line + '\n';
  if (!file.eof()) throw std::runtime_error("can't be read");
  return contents;
}

// Returns false if any line was refused. It stops early if the output can't be written.
static bool edit(thaibreak::Dictionary &dictionary, double width) {
  bool is_clean = true;
  for (std::string line; std::cout && std::getline(std::cin, line);) {
    if (!line.empty() && line.back() == '\r') line.pop_back();
    try {
      if (!line.empty() && line.front() == '+') {
        std::string name = line.substr(1);
        std::cout << (dictionary.add(name) ? "added:    " : "known:    ") << name << '\n';
      } else {
        show(line, dictionary.wrap(line, width, columns));
      }
    } catch (const thaibreak::Error &error) {
      std::cout << "refused:  " << error.what() << '\n';
      is_clean = false;
    }
  }
  return is_clean;
}

int main(int count, char **arguments) {
  char *end = nullptr;
  double width = count == 3 ? std::strtod(arguments[2], &end) : 0;
  if (!(width > 0) || *end != '\0') {
    std::cerr << "usage: demo WORD_LIST COLUMNS < SUBTITLES\n";
    return 2;
  }

  std::signal(SIGPIPE, SIG_IGN);  // A closed pipe is then reported like any other failed write.
  try {
    thaibreak::Dictionary dictionary(read_file(arguments[1]));
    bool is_clean = edit(dictionary, width);
    if (!std::cout.flush()) {
      std::cerr << "the output can't be written\n";
      return 1;
    }
    return is_clean ? 0 : 1;
  } catch (const std::runtime_error &error) {
    std::cerr << arguments[1] << ": " << error.what() << '\n';
    return 1;
  }
}
