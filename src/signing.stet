// Every datagram ends with an HMAC-SHA-256 of the rest, under a key that the repeater shares.
import keys { Key, Keys }
import settings

const signature_size = 32

pub data BadKey {}

BadKey is Shown {
  fn text(self) -> LogLine { "set REPEATER_KEY to a secret of at least 16 bytes" }
}

// The key is the setting's exact bytes. Keys.get_signing_key would decode some, such as "hex:…".
pub fn load_key() -> Key {
  secret = settings.secret("REPEATER_KEY") else fail BadKey {}
  key = Keys.from_bytes(secret.expose().exact_bytes())
  if sign(key, [])?.size != signature_size { fail BadKey {} }
  key
}

// Returns the datagram to send, or none if the key can't be used or the task is canceled.
pub fn sign(key: Key, message: [u8]) -> List<u8>? {
  // Keys.sign may give the 48 bytes of another hash, though load_key refuses such a key.
  claim if result is some(datagram) { datagram.size <= message.size + 48 }
  claim if result is some(datagram) {
    any Keys.sign(_, signed) returned answer {
      signed == message and answer is :ok(signature) and datagram == message + signature
    }
  }

  :ok(signature) = Keys.sign(key, message) else return none
  concat([message, signature])
}

// Returns the message in a datagram, or none if its signature isn't right.
pub fn verify(key: Key, datagram: [u8]) -> [u8]? {
  claim if succeeds and result is some(message) {
    datagram.size == message.size + 32
      and datagram.starts_with(message)
      and keys.verify(key, message, datagram[message.size..]) returned some(_)
  }

  if datagram.size < signature_size { return none }
  message = datagram[..datagram.size - signature_size]
  _ = try keys.verify(key, message, datagram[message.size..])
  message
}
