// What a post refers to.
import ./addresses { Address }
import ./opening { Opening }

const max_lines = 5

// Where an address leads. `author` is none for a topic, and `opening` is that topic's or post's.
pub data Reference { key address: Address, title: Text, author: Text?, opening: Opening }

// The lines under "Refers to". An address that isn't `known` doesn't use one up, or a visitor could
// tell a held post's from a made-up one.
pub fn lines(text: Str, captions: [Text], known: Map<Address, Reference>) -> List<Reference> {
  claim result.size <= 5
  claim every line in result {
    any address: Address {
      addresses.is_in_post(text, captions, address) and known.get(address) == line
    }
  }

  claim every address, line in known {
    if addresses.is_in_post(text, captions, address) { result.has(line) or result.size == 5 }
  }

  var found = addresses.found_in_post(text, captions).filter_map(address => copy known.get(address))
  found.truncate(max_lines)
  found
}
