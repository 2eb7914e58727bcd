// Signs as the README says to, without the programs' own code.
import sha256

pub const key = "the-key-of-the-test-site"
pub const key_setting = "WIND_KEY={key}"

pub fn signed(message: [u8], by: Str = key) -> List<u8> {
  concat([message, sha256.hmac(by, message).to_send()])
}

// Fails the test if the datagram isn't signed with the site's key.
pub fn opened(datagram: [u8]) -> List<u8> {
  message = copy datagram[..datagram.size - 32]
  expect signed(message) == datagram
  message
}
