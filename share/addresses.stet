// The addresses of topics and posts, as people paste them into what they write.

const topic_mark = "/topics/"
const post_mark = "#post-"
const id_bytes = ascii_set_where(byte => byte is 'a'..='z' | 'A'..='Z' | '0'..='9')

// `post_id` is none in a topic's address.
pub data Address { topic_id: Text, post_id: Text? = none }

// The address of each topic and post that a post's text and captions have, each once and in the
// order that they first appear. They needn't lead anywhere.
pub fn found_in_post(text: Str, captions: [Text]) -> List<Address> {
  Set.of(found_in(text) + captions.flat_map(caption => found_in(caption))).into_list()
}

// This tries every place, since two addresses can share a slash, as in "/topics/topics/1f".
fn found_in(text: Str) -> List<Address> {
  var found = List<Address>()
  for at in 0..text.size {
    if text[at] == '/' and address_at(text, at) is some(address) { found.push(address) }
  }

  found
}

fn address_at(text: Str, at: Int) -> Address? {
  topic_id = try id_after(text, at, topic_mark)
  Address { topic_id, post_id: id_after(text, at + topic_mark.size + topic_id.size, post_mark) }
}

fn id_after(text: Str, at: Int, mark: Str) -> Text? {
  if not text.bytes[at..].starts_with(mark) { return none }
  start = at + mark.size
  end = text.bytes.skip(start, id_bytes)
  if start < end { text[start..end] } else { none }
}
