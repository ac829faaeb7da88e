// The names of measurements and sensors.

const name_bytes = ascii_set_where(c => c is 'a'..='z' | 'A'..='Z' | '0'..='9' | '_' | '-' | '.')

// A name is one word of the protocol, and is never "-", which stands for no sensor.
pub type Name = Text
  where is_name(it),
    "must be 1 to 64 letters, digits, dots, dashes or underscores, and not begin with a dash"

fn is_name(text: Str) -> Bool {
  1 <= text.size <= 64 and not text.starts_with("-") and text.bytes.all(c => name_bytes.has(c))
}

expect is_name("gyro-1.port_A") and is_name("x".repeat(64))
expect not is_name(each("", "-", "two words", "line\n", "café", "x".repeat(65)))
