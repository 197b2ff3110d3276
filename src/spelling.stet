// When two addresses, or two characters' names, count as the same.
import smtp
import unicode
import server/account

// Spells an address as it's mailed, since browsers differ on whether they send müller.example or
// xn--mller-kva.example. Other letters aren't folded, or a lookalike could take an invitation.
pub fn address_key(email: Str) -> Text? {
  if not account.is_email(email) { return none }
  address = try smtp.Address.parse_international(email)
  address.with_ascii_domain().as_str().lower_ascii()
}

// Two characters' names look the same to a reader if they have the same key.
pub fn name_key(name: Str) -> Text { unicode.name_key(unicode.words(name).join(" ")) }
