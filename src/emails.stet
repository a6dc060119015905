// A mail address that's known to be valid.
import smtp

pub type Email = Text where smtp.Address.parse(it) is not none

pub fn address(email: Email) -> smtp.Address {
  claim result.as_str() == email

  smtp.Address.parse(email) else panic("an Email is a valid address")
}
