// Signs and checks messages. Anybody can send a datagram, so without this a stranger, a damaged
// packet or the site next door could say that the wind is calm.
import settings
import sha256
import system

const min_key_size = 16
const tag_size = 32

pub type SiteKey { secret: settings.Secret }

pub fn from_env() -> SiteKey {
  secret = settings.secret("WIND_KEY") else fail settings.invalid("WIND_KEY", "is needed")
  key = SiteKey { secret }
  if key.bytes().size < min_key_size {
    fail settings.invalid("WIND_KEY", "has to be at least {min_key_size} bytes")
  }

  key
}

// A variable comes as text, in which the bytes that aren't UTF-8 are escaped.
fn SiteKey.bytes(self) -> List<u8> { system.raw_name_bytes(@secret.expose()) }

// Returns the datagram that carries `message`.
pub fn SiteKey.sign(self, message: [u8]) -> List<u8> {
  concat([message, sha256.hmac(@bytes(), message).to_send()])
}

// Returns the message in `datagram`, if it was signed with this key.
pub fn SiteKey.open(self, datagram: [u8]) -> List<u8>? {
  size = try Size.of(datagram.size - tag_size)
  if sha256.verify(@bytes(), datagram[..size], datagram[size..]) {
    copy datagram[..size]
  } else {
    none
  }
}
