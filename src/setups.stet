// What's fixed for the whole of a run.
import ./instants { Instant }

// A name is one word of a report.
pub type Name = Text where is_name(it), "a counter's name is made of letters, digits, - and _"

fn is_name(text: Str) -> Bool {
  not text.is_empty() and text.bytes.all(b => b.is_letter() or b.is_digit() or b is '-' | '_')
}

// In nanoseconds.
pub type Window = Int where it > 0

// Counters are numbered from 0, the required ones first.
pub data Setup { required: List<Name>, optional: List<Name>, window: Window, start: Instant }

pub fn Setup.names(self) -> List<Name> { @required + @optional }

pub fn Setup.counter_named(self, name: [u8]) -> Size? {
  @names().find_where(each => each.bytes == name)
}
