// Reads which relay to use, and how, from SMTP, SMTP_LOGIN and SSL_CERT_FILE.
import settings
import tls { Tls }
import server/mail

pub data WrongSetting { reason: Text }

pub fn read(no_tls: Bool) -> mail.Relay {
  // The library would also take SMTP=log, and a run would then succeed with nothing sent.
  address = settings.peer("SMTP") catch _ { none }
  if address is none {
    fail WrongSetting { reason: "set SMTP to the relay's HOST:PORT, or use --dry-run" }
  }

  has_login = settings.has("SMTP_LOGIN")
  if no_tls {
    if has_login {
      fail WrongSetting { reason: "SMTP_LOGIN can't be used with --no-tls" }
    }

    return mail.relay_plain("SMTP") catch _ {
      fail WrongSetting { reason: "--no-tls is only for a relay on this machine" }
    }
  }

  if not has_usable_roots() {
    fail WrongSetting { reason: "SSL_CERT_FILE doesn't name a readable file of certificates" }
  }

  relay = mail.relay("SMTP") catch e { fail WrongSetting { reason: e.operator_message() } }
  if not has_login { return relay }
  relay.with_login_from_env("SMTP_LOGIN") catch _ {
    fail WrongSetting {
      reason: "set SMTP_LOGIN to USER:PASSWORD@HOST, with the host that's in SMTP",
    }
  }
}

// The TLS library reads this setting by itself, but not until the first handshake. The roots that
// are loaded here aren't given to the relay, since they would replace those in SSL_CERT_DIR.
fn has_usable_roots() -> Bool {
  setting = settings.path("SSL_CERT_FILE") catch _ { return false }
  file = setting else return true
  Tls.load_trust(file) is :ok(_)
}
