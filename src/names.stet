// What people and things may be called.
import server/account

// Names go on the technicians' sheet, where a line break or a hidden character could mislead.
// An accented letter can be typed in several ways. The database's unique indexes allow for that,
// and a new tenant's name or label is stored as `unicode.nfc` spells it.
pub type Name = Text
  where is_name(it),
    "must be 1 to 100 visible characters, with only plain spaces, and none at either end"

fn is_name(text: Str) -> Bool {
  1 <= text.char_count() <= 100
    and account.is_visible_name(text)
    and not text.chars.any(char => char.is_unsafe_to_print())
}

expect is_name("Zürich Fibre, AG") and is_name("é".repeat(100))
expect not is_name(each("", " ", " Acme", "Acme ", "Ac\nme", "Ac\tme", "Ac\u{202e}me"))
expect not is_name(each("\u{a0}", "\u{3000}Acme", "\u{200b}", "Ac\u{ad}me", "Ac\u{200d}me"))
expect is_name(each("山田 太郎", "می\u{200c}خواهم"))  // Persian is spelled with a hidden joiner.
expect not is_name("a".repeat(101))
