// Tells the tower's datagrams from a stranger's, since a UDP sender's address can be forged. A
// signed datagram begins with a line that has the HMAC-SHA-256 of the rest, in hex. One that's
// recorded and sent again does no harm, because a sample is only kept once.
import addr
import codec
import settings
import sha256

pub type Trust = anyone | signed_with(settings.Secret)

// Returns none if other machines could send to `host` and there's no key to check them by.
pub fn trust_for(host: Str, key: settings.Secret?) -> Trust? {
  if key is some(shared_key) { return :signed_with(shared_key) }
  if addr.parse(host)?.scope() == :loopback { :anyone } else { none }
}

// Returns the datagram's samples, or none if they aren't to be trusted.
pub fn Trust.contents(self, datagram: [u8]) -> [u8]? {
  :signed_with(key) = self else return datagram
  (signature, rest) = datagram.cut('\n')
  samples = try rest
  given = try codec.from_hex(signature.trim_end())
  if sha256.hmac(key.expose(), samples).matches(given) { samples } else { none }
}
