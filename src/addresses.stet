// An address is all that tells one person from another, so none may pass for someone else's.
import calls
import email { Email }

// An address as the page is given it. A letter of another alphabet can look just like a Latin one.
pub type ShownAddress = Text where it.bytes.is_ascii()

// Only an account from an earlier release, or from ADMIN_EMAIL, can have anything to spell out.
pub fn shown(address: Str) -> ShownAddress {
  var spelled = ""
  for character in address.chars {
    code = Int(character)
    spelled += if code < 128 { "{character}" } else { "[U+{code.hex(4).upper_ascii()}]" }
  }

  spelled
}

// Refuses what a paper's invitation would. The accounts' own test lets in any alphabet.
pub fn check_invitable(address: Str) {
  if Email.read(address) is none {
    fail calls.invalid(
      "Enter an email address, with no accents or other alphabets.",
      field: "email",
    )
  }
}
