// The library for C++17: a dictionary that frees itself, results in standard containers, and
// problems as exceptions. Text is UTF-8, and positions count bytes.
#pragma once

#include <cmath>
#include <exception>
#include <memory>
#include <optional>
#include <stdexcept>
#include <string>
#include <string_view>
#include <vector>

#include "thaibreak.h"

namespace thaibreak {

// The bytes from `start` up to `end`, which isn't included.
struct Span {
  size_t start, end;
  std::string_view in(std::string_view text) const { return text.substr(start, end - start); }
};

// One line ends at `line_end`, and the next starts at `next_start`. Only spaces lie between.
struct Break {
  size_t line_end, next_start;
};

enum class Fit {
  one_line = thaibreak_Fit_one_line,
  two_lines = thaibreak_Fit_two_lines,
  too_wide = thaibreak_Fit_too_wide,
};

struct Segments {
  std::vector<Break> breaks;
  std::vector<Span> unknown;
};

struct Layout : Segments {
  Fit fit;
  std::vector<Span> lines;    // The one or two lines to show.
  std::optional<Break> best;  // There is one unless `breaks` is empty.
};

// What can be wrong with a break, worst first.
enum class Flaw {
  speakers = thaibreak_Flaw_speakers,
  unknown = thaibreak_Flaw_unknown,
  near_unknown = thaibreak_Flaw_near_unknown,
  phrase = thaibreak_Flaw_phrase,
  lopsided = thaibreak_Flaw_lopsided,
};

// Its lines needn't part at `best`, which is still the best-balanced break.
struct PhraseLayout : Layout {
  std::vector<Flaw> flaws;  // Those of the break between the lines, worst first.
};

enum class Problem {
  invalid_utf8 = thaibreak_Problem_invalid_utf8,
  control_character = thaibreak_Problem_control_character,
  blank_word = thaibreak_Problem_blank_word,
  bad_width = thaibreak_Problem_bad_width,
  bad_measurement = thaibreak_Problem_bad_measurement,
};

// The call that throws this has changed nothing.
struct Error : std::runtime_error {
  Problem problem;
  std::optional<size_t> position;  // Where malformed text goes wrong.

  Error(const std::string &message, Problem kind) : runtime_error(message), problem(kind) {}
};

enum class PhraseList {
  leaders = thaibreak_PhraseList_leaders,
  followers = thaibreak_PhraseList_followers,
};

// Says which list is malformed. The position counts from the start of that list.
struct ListError : Error {
  PhraseList list;

  ListError(const Error &error, PhraseList which) : Error(error), list(which) {}
};

namespace detail {

template <class T>
using Owner = std::unique_ptr<T, void (*)(T *)>;

inline thaibreak_Bytes bytes(std::string_view text) {
  return {reinterpret_cast<const uint8_t *>(text.data()), text.size()};
}

inline Span convert(thaibreak_Span span) { return {size_t(span.start), size_t(span.end)}; }

inline Break convert(thaibreak_Break place) {
  return {size_t(place.line_end), size_t(place.next_start)};
}

inline Flaw convert(thaibreak_Flaw flaw) { return Flaw(flaw); }

template <class List>
auto convert_all(const List &list) {
  std::vector<decltype(convert(*list.data))> items;
  items.reserve(list.size);
  for (size_t i = 0; i < list.size; i++) items.push_back(convert(list.data[i]));
  return items;
}

inline Layout convert(const thaibreak_Layout &layout) {
  std::optional<Break> best;
  if (layout.best.is_some) best = convert(layout.best.value);
  return {{convert_all(layout.breaks), convert_all(layout.unknown)},
          Fit(layout.fit),
          convert_all(layout.lines),
          best};
}

inline Error convert(thaibreak_Problem failed) {
  thaibreak_Text message = thaibreak_Problem_message(&failed);
  Owner<thaibreak_Text> owner(&message, thaibreak_drop_Text);
  Error error({message.data, message.size}, Problem(failed.kind));
  if (error.problem == Problem::invalid_utf8) error.position = failed.invalid_utf8;
  if (error.problem == Problem::control_character) error.position = failed.control_character;
  return error;
}

// An exception that unwound through the library would leak the call's memory. So this keeps it,
// and returns NaN, which makes the library stop and clean up.
template <class Measure>
struct Measurer {
  Measure &measure;
  std::exception_ptr thrown;

  static double call(void *context, thaibreak_Str line) {
    auto &self = *static_cast<Measurer *>(context);
    try {
      return self.measure(std::string_view(line.data, line.size));
    } catch (...) {
      self.thrown = std::current_exception();
      return NAN;
    }
  }
};

}  // namespace detail

// Several threads may use the const methods at once. Nothing else may use a dictionary during
// `add` or `set_phrase_lists`, so don't call those from `measure`. One that was moved from may only
// be assigned to.
//
// Never pass one to a plug-in that has its own copy of the library. That copy finds no words in it,
// and names that are added there are lost to the editor, with no error.
class Dictionary {
 public:
  // Reads a list that has one word on each line.
  explicit Dictionary(std::string_view word_list) {
    auto storage = std::make_unique<thaibreak_Dictionary>();
    auto made = thaibreak_Dictionary_new(detail::bytes(word_list));
    if (made.kind != thaibreak_DictionaryOrProblem_ok) throw detail::convert(made.failed);
    *storage = made.ok;
    handle_.reset(storage.release());
  }

  // Adds a word or a name. Returns false if it was already known. Either way, it now counts as an
  // added name, which settles a tie between readings.
  bool add(std::string_view word) {
    auto added = thaibreak_Dictionary_add(handle(), detail::bytes(word));
    if (added.kind != thaibreak_BoolOrProblem_ok) throw detail::convert(added.failed);
    return added.ok;
  }

  // Replaces the leaders, which go with what comes next, and the followers, which go with what came
  // before. Each is read like a word list. If one is malformed, this throws a ListError.
  void set_phrase_lists(std::string_view leaders, std::string_view followers) {
    auto set = thaibreak_Dictionary_set_phrase_lists(handle(), detail::bytes(leaders),
                                                     detail::bytes(followers));
    if (set.kind != thaibreak_NothingOrListProblem_ok) {
      throw ListError(detail::convert(set.failed.problem), PhraseList(set.failed.list));
    }
  }

  bool has(std::string_view word) const {
    return thaibreak_Dictionary_has(handle(), detail::bytes(word));
  }

  size_t word_count() const { return size_t(thaibreak_Dictionary_word_count(handle())); }

  // Finds the allowed breaks and the unrecognized stretches, without measuring.
  Segments segment(std::string_view text) const {
    auto found = thaibreak_segment(handle(), detail::bytes(text));
    if (found.kind != thaibreak_SegmentsOrProblem_ok) throw detail::convert(found.failed);
    detail::Owner<thaibreak_Segments> owner(&found.ok, thaibreak_drop_Segments);
    return {detail::convert_all(found.ok.breaks), detail::convert_all(found.ok.unknown)};
  }

  // Fits a subtitle on one or two lines. `measure` takes a std::string_view into `text`, and
  // returns its width in the unit of `max_width`. If it throws, so does this.
  template <class Measure>
  Layout wrap(std::string_view text, double max_width, Measure &&measure) const {
    detail::Measurer<Measure> measurer{measure, nullptr};
    auto made =
        thaibreak_wrap(handle(), detail::bytes(text), max_width, measurer.call, &measurer);
    if (measurer.thrown) std::rethrow_exception(measurer.thrown);
    if (made.kind != thaibreak_LayoutOrProblem_ok) throw detail::convert(made.failed);

    detail::Owner<thaibreak_Layout> owner(&made.ok, thaibreak_drop_Layout);
    return detail::convert(made.ok);
  }

  // Does what `wrap` does, but breaks where the flaws are mildest, and names them.
  template <class Measure>
  PhraseLayout wrap_by_phrase(std::string_view text, double max_width, Measure &&measure) const {
    detail::Measurer<Measure> measurer{measure, nullptr};
    auto made = thaibreak_wrap_by_phrase(handle(), detail::bytes(text), max_width, measurer.call,
                                         &measurer);
    if (measurer.thrown) std::rethrow_exception(measurer.thrown);
    if (made.kind != thaibreak_PhraseLayoutOrProblem_ok) throw detail::convert(made.failed);

    detail::Owner<thaibreak_PhraseLayout> owner(&made.ok, thaibreak_drop_PhraseLayout);
    return {detail::convert(made.ok.layout), detail::convert_all(made.ok.flaws)};
  }

 private:
  thaibreak_Dictionary *handle() const { return static_cast<thaibreak_Dictionary *>(handle_.get()); }

  struct Drop {
    void operator()(void *pointer) const {
      std::unique_ptr<thaibreak_Dictionary> storage(static_cast<thaibreak_Dictionary *>(pointer));
      thaibreak_drop_Dictionary(storage.get());
    }
  };

  // The C types have hidden visibility, so GCC warns about any class with a field of one.
  std::unique_ptr<void, Drop> handle_;
};

}  // namespace thaibreak
