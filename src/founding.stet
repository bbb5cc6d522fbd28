// Who may found an orchestra. Each one can fill much of the server's memory, so an operator whose
// server is open to strangers sets a key.
import error
import settings
import sha256

pub type FoundingKey { secret: settings.Secret? }

// There's no key if the setting is missing or empty.
pub fn read_key() -> FoundingKey { FoundingKey { secret: settings.secret("FOUNDING_KEY") } }

// Founding an orchestra takes one of these, and only this module can make one.
pub check Invitation {}

// Tests what a request sent against the key that main has read.
pub fn invitation_for(sent: Str?) -> Invitation { settings.Given<FoundingKey>.get().admit(sent) }

fn FoundingKey.admit(self, sent: Str?) -> Invitation {
  claim succeeds == match @secret {
    none => true
    some(key) => sent is some(text) and text.bytes == key.expose().bytes
  }

  key = @secret else return Invitation {}
  if sent is some(text) and sha256.constant_time_eq(text, key.expose()) { return Invitation {} }
  fail error.forbidden(
    "Founding an orchestra takes this server's founding key.",
    code: "not_invited",
  )
}
