// The addresses of topics and posts, as the page links to them and people paste them into what
// they write.

const topic_mark = "/topics/"
const post_mark = "#post-"
const id_bytes = ascii_set_where(byte => byte is 'a'..='z' | 'A'..='Z' | '0'..='9')

// `post_id` is none in a topic's address.
pub data Address { topic_id: Text, post_id: Text? = none }

pub fn Address.href(self) -> Href {
  match @post_id {
    none => "/topics/{@topic_id}"
    some(id) => "/topics/{@topic_id}#post-{id}"
  }
}

// These spec functions share nothing with the code that finds addresses.
pub spec fn is_in_post(text: Str, captions: [Text], address: Address) -> Bool {
  is_written_in(text, address) or any caption in captions { is_written_in(caption, address) }
}

spec fn is_written_in(text: Str, address: Address) -> Bool {
  any at in 0..text.size { is_address_at(text, at, address) }
}

// "A topic's address is '/topics/' and its id. A post's is its topic's, then '#post-' and its own
// id."
spec fn is_address_at(text: Str, at: Int, address: Address) -> Bool {
  end = at + 8 + address.topic_id.size
  is_id_after(text, at, "/topics/", address.topic_id) and match address.post_id {
    some(id) => is_id_after(text, end, "#post-", id)
    none => every id: Text { not is_id_after(text, end, "#post-", id) }
  }
}

// "An id is the whole run of ASCII letters and digits there."
spec fn is_id_after(text: Str, at: Int, mark: Str, id: Str) -> Bool {
  (start, end) = (at + mark.size, at + mark.size + id.size)
  0 <= at
    and start < end <= text.size
    and text.bytes[at..start] == mark.bytes
    and text.bytes[start..end] == id.bytes
    and (every i in start..end { text[i] is 'a'..='z' | 'A'..='Z' | '0'..='9' })
    and (end == text.size or text[end] is not 'a'..='z' | 'A'..='Z' | '0'..='9')
}

// The address of each topic and post that a post's text and captions have, each once and in the
// order that they first appear. They needn't lead anywhere.
pub fn found_in_post(text: Str, captions: [Text]) -> List<Address> {
  claim every address: Address { result.has(address) == is_in_post(text, captions, address) }
  claim every i in 0..result.size, j in 0..i { result[i] != result[j] }

  Set.of(found_in(text) + captions.flat_map(caption => found_in(caption))).into_list()
}

// This tries every place, since two addresses can share a slash, as in "/topics/topics/1f".
fn found_in(text: Str) -> List<Address> {
  claim every address: Address { result.has(address) == is_written_in(text, address) }

  var found = List<Address>()
  for at in 0..text.size {
    if text[at] == '/' and address_at(text, at) is some(address) { found.push(address) }
  }

  found
}

fn address_at(text: Str, at: Int) -> Address? {
  require 0 <= at <= text.size
  claim every address: Address { (result == address) == is_address_at(text, at, address) }

  topic_id = try id_after(text, at, topic_mark)
  post_id = id_after(text, at + topic_mark.size + topic_id.size, post_mark)
  prove every other: Address {
    if is_address_at(text, at, other) { other.topic_id == topic_id and other.post_id == post_id }
  } by {
    if is_address_at(text, at, other) and post_id is some(id) {
      prove is_id_after(text, at + 8 + other.topic_id.size, "#post-", id)
    }
  }

  Address { topic_id, post_id }
}

fn id_after(text: Str, at: Int, mark: Str) -> Text? {
  require 0 <= at <= text.size
  claim every id: Text { (result == id) == is_id_after(text, at, mark, id) }

  if not text.bytes[at..].starts_with(mark) { return none }
  start = at + mark.size
  end = text.bytes.skip(start, id_bytes)
  if start < end { text[start..end] } else { none }
}
