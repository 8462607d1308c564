const max_size = 20

// Call signs are kept in capitals, so that "ann" can't pass for a second "ANN".
pub type CallSign = Text where 1 <= it.size <= max_size

pub fn parse(word: Str) -> CallSign? {
  if not word.bytes.all(byte => byte.is_letter() or byte.is_digit() or byte == '-') { return none }
  CallSign.of(word.upper_ascii())
}

expect parse("Tanker-1") == "TANKER-1"
expect parse(each("", "a=b", "*", "é", "a".repeat(21))) is none
