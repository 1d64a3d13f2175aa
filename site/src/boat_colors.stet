// Which of the style sheet's colors a boat has.

// style.css has this many rules for `data-boat`, numbered from 0. A test checks that they agree.
const color_count = 6

// An element that has this as its `data-boat` has the boat's color in `--boat`.
pub fn color_of(boat: Int) -> Int { boat % color_count }
