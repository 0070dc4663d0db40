// Where the addresses in posts lead, for the lines under "Refers to". Whether a viewer may read
// what's there is left to access.stet.
part of state

// Leaves out each address that leads nowhere. To a visitor, so does that of a post that's held
// back.
pub fn State.references(self, viewer: Viewer, cited: [Address]) -> List<Reference> {
  claim result.map(it => it.address) == cited.filter(address => @leads_somewhere(viewer, address))
  claim every reference in result { @is_true_reference(reference) }

  // Whatever the rule says, no visitor gets a title or a name from a discussion of data that's
  // still private.
  claim every reference in result, code: Code {
    Address { topic_id, post_id } = reference.address
    if not viewer.is_team
        and (@is_in_chain(topic_id, code) or (post_id is some(id) and @is_in_chain(id, code))) {
      @is_released(code, viewer.today)
    }
  }

  var found = List<Reference>()
  targets = @posts_at(viewer, cited.map(target_of))
  for at, address in cited {
    invariant found.map(it => it.address)
      == cited[..at].filter(done => @leads_somewhere(viewer, done))

    // The claims about titles, names and unreleased quakes all follow from this.
    invariant every reference in found {
      @leads_somewhere(viewer, reference.address) and @is_true_reference(reference)
    }

    if @reference(viewer, address, targets.get(target_of(address))) is some(reference) {
      found.push(reference)
    }
  }

  prove every id: Text, code: Code {
    if @is_public(id, viewer.today) and @is_in_chain(id, code) { @is_released(code, viewer.today) }
  } by {
    @chain_is_released(id, viewer.today)
  }

  found
}

// The viewer may read the topic, and any post that the address gives, which has to be in that
// topic.
spec fn State.leads_somewhere(self, viewer: Viewer, address: Address) -> Bool {
  id = address.post_id else address.topic_id
  @may_read(viewer, address.topic_id)
    and @saved_writing(address.topic_id)?.title is not none
    and @may_read(viewer, id)
    and @posts.row(id)?.topic_id == address.topic_id
}

// "A line gives the present title, and for a post the present author's name, of just what its
// address leads to."
spec fn State.is_true_reference(self, reference: Reference) -> Bool {
  Address { topic_id, post_id } = reference.address
  @saved_writing(topic_id)?.title == reference.title and match post_id {
    none => reference.author is none and @is_public_date(topic_id, reference.opening)
    some(id) => @posts.row(id) is some(post)
      and reference.author == Text(@names.row(post.author_id) else "")
      and @is_public_date(id, reference.opening)
  }
}

fn target_of(address: Address) -> Text { copy (address.post_id else address.topic_id) }

fn State.reference(self, viewer: Viewer, address: Address, answer: Readable?) -> Reference? {
  proved require (answer is not none) == @may_read(viewer, target_of(address))
  proved require if answer is some(found) {
    found.id == target_of(address) and @is_true_copy(found)
  }

  claim (result is not none) == @leads_somewhere(viewer, address)
  claim if result is some(found) { found.address == address and @is_true_reference(found) }

  target = try answer
  if target.post.topic_id != address.topic_id { return none }
  Reference {
    address,
    title: try @writing(viewer, address.topic_id)?.title,
    author: address.post_id.map(_ => Text(@names.get(target.post.author_id) else "")),
    opening: target.opening,
  }
}

// The posts with these ids, among others. Asking `post` for each would walk each one's chain again.
fn State.posts_at(self, viewer: Viewer, ids: [Text]) -> Map<Text, Readable> {
  claim every id in ids { result.has(id) == @may_read(viewer, id) }
  claim every id, found in result { found.id == id and @is_true_copy(found) }

  Map.of(@readable(viewer, @with_posts_above(ids)), found => (copy found.id, copy found))
}

// Those of these ids that are posts', and those of every post above them, each once and in order.
fn State.with_posts_above(self, ids: [Text]) -> List<Text> {
  claim result.strictly_sorted((a, b) => a < b)
  claim every id in ids {
    if @posts.row(id) is not none { result.has(id) }
  }

  var found = Set<Text>()
  for at, id in ids {
    invariant every done in ids[..at] {
      if @posts.row(done) is not none { found.has(done) }
    }

    var current = copy id
    while @posts.has(current) and found.add(current) {
      invariant every done in ids[..at] {
        if @posts.row(done) is not none { found.has(done) }
      }

      invariant current == id or found.has(id)

      current = @posts.get(current)?.parent_id else break
    }
  }

  found.keys().sorted()
}
