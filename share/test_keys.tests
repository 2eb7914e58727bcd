// Signs as the README says to, without the programs' own code.
import sha256
import system

pub const key = "the-key-of-the-test-site"
pub const key_setting = "WIND_KEY={key}"

// The variable as a program is given it, for a key that needn't be text.
pub fn setting_for(bytes: [u8]) -> Text { "WIND_KEY={system.decode_file_name(bytes)}" }

pub fn signed(message: [u8], by: [u8] = key) -> List<u8> {
  concat([message, sha256.hmac(by, message).to_send()])
}

// Fails the test if the datagram isn't signed with the site's key.
pub fn opened(datagram: [u8]) -> List<u8> {
  message = copy datagram[..datagram.size - 32]
  expect signed(message) == datagram
  message
}
