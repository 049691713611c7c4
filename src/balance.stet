// Chooses among breaks whose lines have been measured.

// A width in the editor's own unit, such as pixels. This rules out NaN, which can't be compared.
pub type Width = F64 where it >= 0.0

// How many lines a subtitle takes. It's `too_wide` if neither one line nor any allowed break fits.
pub type Fit = one_line | two_lines | too_wide

// The two lines that a break makes.
pub data Split { top: Width, bottom: Width, is_at_space: Bool }

pub fn Split.fits(self, limit: Width) -> Bool { @top <= limit and @bottom <= limit }

// This is less for the better-balanced of two splits, which is the one whose wider line is
// narrower. A tie goes to a space, and then to the narrower top line.
pub fn Split.imbalance(self) -> (F64, Bool, F64) { (max(@top, @bottom), not @is_at_space, @top) }

// Returns the index of the best-balanced split, or the first of equals. It fits if any does.
fn best_split(splits: [Split]) -> Size? { splits.find_min_by(split => split.imbalance()) }

// How a subtitle fits, and the split that was chosen for it, by width or by phrase. There may be
// one even if the subtitle stays on one line.
pub data Choice { fit: Fit, split_index: Size? }

// Returns the index of the split that's shown, or none if there's only one line.
pub fn Choice.shown(self) -> Size? {
  if @fit is :one_line { none } else { @split_index }
}

// Chooses the best-balanced split. `whole` is the subtitle's width on one line.
pub fn choose(whole: Width, splits: [Split], limit: Width) -> Choice {
  claim (result.split_index is none) == splits.is_empty()
  claim if result.split_index is some(index) {
    index < splits.size and every other in splits { is_no_wider(splits[index], other) }
  }

  claim if result.split_index is some(index) {
    index < splits.size
      and every i, other in splits { i == index or wins(splits[index], other, index < i) }
  }

  claim (result.fit is :one_line) == (whole <= limit)
  claim (result.fit is :too_wide)
    == (whole > limit and every split in splits { not is_within(split, limit) })

  // A subtitle that's said to fit never runs off the screen.
  claim if result.fit is :two_lines {
    result.split_index is some(index) and is_within(splits[index], limit)
  }

  best = best_split(splits)
  if whole <= limit { return Choice { fit: :one_line, split_index: best } }

  fits = best is some(index) and splits[index].fits(limit)
  Choice { fit: if fits { :two_lines } else { :too_wide }, split_index: best }
}

pub spec fn is_within(split: Split, limit: F64) -> Bool {
  split.top <= limit and split.bottom <= limit
}

spec fn is_no_wider(split: Split, other: Split) -> Bool {
  is_within(split, other.top) or is_within(split, other.bottom)
}

// Whether `split` is better balanced than `other`, or is as well balanced and wins the tie.
pub spec fn wins(split: Split, other: Split, is_earlier: Bool) -> Bool {
  if not is_no_wider(split, other) { return false }
  if not is_no_wider(other, split) { return true }
  if split.is_at_space != other.is_at_space { return split.is_at_space }
  split.top < other.top or split.top == other.top and is_earlier
}
