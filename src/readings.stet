// What the students ask for of each sensor reading, and the rules for a list of readings.
import csv
import json { Json }
import ./quotes

// A name goes into C source and CSV as it is, so it has nothing that would need escaping.
const name_characters = ascii_set_where(c => c is 'a'..='z' | 'A'..='Z' | '0'..='9' | '_')

pub type Name = Text where is_name(it), "must be letters, digits and underscores"
pub type Width = Int where 1 <= it <= 32  // The old decoder reads no wider.
pub type Interval = Int where it >= 1

fn is_name(text: Str) -> Bool {
  not text.is_empty() and text.bytes.all(c => name_characters.has(c))
}

pub data Reading {
  name: Name,
  width: Width,
  interval: Interval,  // It has to be in one of any this many frames in a row.
  low: Int,
  high: Int,
  group: Name? = none,  // Readings in the same group are sampled together.
}
  where low <= high, "low is above high",
    has_room(width, low, high), "width is too small for low to high and the out-of-range flag"

Reading is csv.Csv
Reading is Json

// The code that means "out of range" is all ones.
pub fn flag(width: Width) -> Int { (1 << width) - 1 }

pub fn has_room(width: Width, low: Int, high: Int) -> Bool { i128(high) - low < flag(width) }

pub fn Reading.allows(self, value: Int) -> Bool { @low <= value <= @high }

// Whether it has the other's name and width, and allows no value that the other doesn't.
pub fn Reading.is_within(self, other: Reading) -> Bool {
  @name == other.name and @width == other.width and other.low <= @low and @high <= other.high
}

pub fn Reading.is_sampled_with(self, other: Reading) -> Bool {
  @group is not none and @group == other.group
}

pub type ListError = empty | repeated(Name)

ListError is Shown {
  fn text(self) -> Text {
    match self {
      :empty => "there are no readings"
      :repeated(name) => "two readings are named {name}"
    }
  }
}

// Reads a CSV file whose columns are named after Reading's fields.
pub fn parse(text: Str) -> List<Reading> {
  options = csv.RecordOptions { trim_cells: true }
  wanted = csv.decode<Reading>(quotes.cut_at_open_quote(text), ',', options)
  if wanted.is_empty() { fail ListError.empty }
  wanted
}

pub spec fn has_distinct_names(wanted: [Reading]) -> Bool {
  every i in 0..wanted.size {
    every j in 0..i { wanted[i].name != wanted[j].name }
  }
}

pub fn check_names(wanted: [Reading]) {
  claim succeeds == has_distinct_names(wanted)

  var seen = Set<Name>()
  for i, reading in wanted {
    invariant every name in seen {
      any j in 0..i { wanted[j].name == name }
    }

    if seen.has(reading.name) { fail ListError.repeated(reading.name) }
    seen.add(reading.name)
  }
}

// Returns the groups that have only one reading, which are usually misspelled.
pub fn lone_groups(readings: [Reading]) -> List<Name> {
  var sizes = Map<Name, Int>()
  for reading in readings {
    if reading.group is some(group) { sizes.increment(group) }
  }

  sizes.filter_map((group, size) => if size == 1 { group } else { none })
}
