// Call signs, in one spelling.

// A call sign, or the start of one. It's read in either case, and kept in capitals.
pub type CallSign = distinct Text
  where 1 <= it.size <= 32 and it.bytes.all(byte => byte is 'A'..='Z' | '0'..='9' | '/')

pub CallSign is Shown {
  fn text(self) -> Text { Text(self) }
}

pub CallSign is FromText {
  misfit = "must be 1 to 32 letters, digits or slashes"
  fn read(text: Str) -> CallSign? { CallSign.of(text.upper_ascii()) }
}

pub fn CallSign.size(self) -> Size { Text(self).size }

pub fn CallSign.starts_with(self, prefix: CallSign) -> Bool { Text(self).starts_with(Text(prefix)) }

expect CallSign.read("s51ab/p") == CallSign("S51AB/P")
expect CallSign.read(each("", "S5 1AB", "S5Č")) is none
