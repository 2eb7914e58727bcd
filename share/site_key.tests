import system
import ./test_keys { signed }

fn site_key() -> SiteKey {
  SiteKey { secret: settings.Secret.of(system.any_setting(test_keys.key)) }
}

test "a signed message opens" (message: List<u8>) {
  expect site_key().sign(message) == signed(message)
  expect site_key().open(signed(message)) == message
}

test "a datagram that's damaged, cut short or from another site doesn't open" {
  datagram = signed("calm")
  for at in 0..datagram.size {
    var damaged = copy datagram
    damaged[at] ^= 1
    expect site_key().open(damaged) is none and site_key().open(datagram[..at]) is none
  }

  expect site_key().open(signed("calm", by: "the key of the site next door")) is none
}
