// The names and free text that people give the service.
import unicode

pub type Name = Text where is_name(it), "must be 1 to 120 characters on one line"

pub type Remarks = Text where is_remarks(it), "must be 1 to 2,000 characters"

fn is_remarks(text: Str) -> Bool {
  text.char_count() <= 2_000 and not unicode.trim(text).is_empty()
}

fn is_name(text: Str) -> Bool {
  text.char_count() <= 120
    and not unicode.trim(text).is_empty()
    and not text.chars.any(c => c.is_unsafe_to_print())
}

test is_name {
  "Sto. Niño"     => true
  "ñ".repeat(120) => true
  "ñ".repeat(121) => false
  " "             => false
  "Quiapo\nCubao" => false
}
