// A helper for the tests of the planner and of the search for revisions.
import ./readings { Name, Reading }

// Its range is as wide as its width allows.
pub fn reading(name: Name, width: Int, interval: Int, group: Name? = none) -> Reading {
  Reading { name, width, interval, low: -1, high: (1 << width) - 3, group }
}
