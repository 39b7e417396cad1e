// What people and things may be called.

// Names go on the technicians' sheet, where a line break or a hidden character could mislead.
pub type Name = Text
  where is_name(it), "must be 1 to 100 printable characters, with no space at either end"

fn is_name(text: Str) -> Bool {
  1 <= text.char_count() <= 100
    and text == text.trim()
    and not text.chars.any(char => char.is_unsafe_to_print())
}

expect is_name("Zürich Fibre, AG") and is_name("é".repeat(100))
expect not is_name(each("", " ", " Acme", "Acme ", "Ac\nme", "Ac\tme", "Ac\u{202e}me"))
expect not is_name("a".repeat(101))
