// A failed part, as a technician scans it.
import json { Json }
import time

// A serial, a part number or a failure code. Each has just one spelling, so that "sn-1" can't be
// claimed beside "SN-1".
pub type Code = Text where is_code(it), "must be ASCII capitals, digits or punctuation"

fn is_code(text: Str) -> Bool {
  not text.is_empty() and text.bytes.all(byte => byte is '!'..='~' and byte is not 'a'..='z')
}

// Spells a code as the queue does. Use it on whatever a person types or a portal sends.
pub fn normalize(text: Str) -> Text {
  claim every code: Code { (result == code) == spells(text, code) }

  text.trim().upper_ascii()
}

// Whether the text is this code, with any of its letters in lower case and any spaces around it.
pub spec fn spells(text: Str, code: Code) -> Bool {
  bare = text.trim()
  bare.size == code.size and every i in 0..code.size {
    bare[i] == code[i] or (code[i] is 'A'..='Z' and bare[i] == code[i] + ('a' - 'A'))
  }
}

pub fn parse_code(text: Str) -> Code? { Code.of(normalize(text)) }

expect parse_code(" wd-4t/a\r") == "WD-4T/A"
expect parse_code(each("", " ", "SN 1", "SN\u{1b}1", "SN\u{2011}1")) is none

pub data Part { serial: Code, part_number: Code, failure_code: Code, purchased: time.Date }
pub Part is Json
