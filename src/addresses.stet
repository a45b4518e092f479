// An address is all that tells one person from another, so none may pass for someone else's.

// An address as the page is given it. A letter of another alphabet can look just like a Latin one.
pub type ShownAddress = Text where it.bytes.is_ascii()
