// The site file, which describes the equipment. Each number's range is checked as it's read.
import json { Json }
import ./units

pub const max_loads = 1_000

pub type Name = Text where is_name(it), "must be 1 to 32 lower-case letters, digits or dashes"
pub type Kilowatts = Int where 1 <= it <= units.max_watts / 1_000

pub data Load { name: Name, kw: Kilowatts }

pub data Site {
  loads: List<Load>,  // The most important comes first.
}
  where loads.size <= max_loads, "can't have more than 1000 loads",
    are_distinct(loads.map(load => load.name)), "can't have two loads with one name"

pub Site is Json

pub fn Load.watts(self) -> units.Watts { @kw * 1_000 }

fn is_name(text: Str) -> Bool {
  1 <= text.size <= 32 and text.bytes.all(c => c is 'a'..='z' | '0'..='9' | '-')
}

fn are_distinct(names: [Name]) -> Bool { Set.of(names).size == names.size }
