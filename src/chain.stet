// When a post opens. The spec says so in two ways, as a rule for reading and as a date. Both are
// written out here as spec functions, which never run, and `State.post` is proved to follow both.
part of state

// A post's own tags, and those of every post above it.
fn State.chain_tags(self, id: Str) -> List<Code> {
  claim every code: Code { result.has(code) == @is_in_chain(id, code) }
  claim every today: time.Date { @is_public(id, today) == @are_released(result, today) }
  claim result.strictly_sorted((a, b) => a < b)

  var found = List<Code>(), current = Text(id)
  loop {
    invariant every code: Code {
      @is_in_chain(id, code) == (found.has(code) or @is_in_chain(current, code))
    }

    invariant every today: time.Date {
      @is_public(id, today) == (@are_released(found, today) and @is_public(current, today))
    }

    post = @posts.get(current) else panic("a post that has replies is never deleted")
    found.extend(post.tags)
    parent_id = post.parent_id else return codes.distinct(found)
    if @depth_of(parent_id) >= post.depth { panic("a reply is below the post that it answers") }
    current = parent_id
  }
}

fn State.has_replies(self, id: Str) -> Bool {
  // The rules and the code both call this, so only this claim would notice a mistake in it.
  claim result == any reply_id: Text { @posts.row(reply_id)?.parent_id == id }

  @posts.count_by(it => it.parent, id) > 0
}

fn State.depth_of(self, id: Str) -> Size { @posts.read(id, post => post.depth) else 0 }

// A quake that isn't in the catalog yet has no date.
fn State.release_of(self, code: Code) -> time.Date? { @quakes.get(code)?.release }

fn State.opening_after(self, waits_for: [Code]) -> Opening {
  claim every today: time.Date { result.has_come(today) == @are_released(waits_for, today) }

  opening.after_all(waits_for.map(code => @release_of(code)))
}

// ## The spec's own words
// The tests of `depth` only show the prover that a chain has a top.

// "Visitors can read a post once all its quakes are released and the post it answers is public."
spec fn State.is_public(self, id: Str, today: time.Date) -> Bool {
  decreases @depth_of(id)

  post = @posts.row(id) else return false
  if not @are_released(post.tags, today) { return false }
  parent_id = post.parent_id else return true
  @depth_of(parent_id) < post.depth and @is_public(parent_id, today)
}

spec fn State.are_released(self, tags: [Code], today: time.Date) -> Bool {
  every code in tags { @is_released(code, today) }
}

spec fn State.is_released(self, code: Code, today: time.Date) -> Bool {
  @quakes.row(code) is some(quake) and quake.release is some(day) and day <= today
}

// "A post's public date is the latest release date among its own tags and those of every post above
// it in its reply chain."
spec fn State.is_public_date(self, id: Str, opens: Opening) -> Bool {
  match opens {
    :at_once => every code: Code { not @is_in_chain(id, code) }
    :undated => any code: Code {
      @is_in_chain(id, code) and @quakes.row(code)?.release is none
    }
    :on(day) => (any code: Code { @is_in_chain(id, code) and @quakes.row(code)?.release == day })
      and every code: Code {
        if @is_in_chain(id, code) { @is_released(code, day) }
      }
  }
}

proof fn State.chain_is_released(self, id: Str, today: time.Date) {
  claim every code: Code {
    if @is_public(id, today) and @is_in_chain(id, code) { @is_released(code, today) }
  }

  decreases @depth_of(id)

  if @is_public(id, today) and @posts.row(id)?.parent_id is some(parent_id) {
    @chain_is_released(parent_id, today)
  }
}

// Whether the quake is a tag of this post, or of one above it.
spec fn State.is_in_chain(self, id: Str, code: Code) -> Bool {
  decreases @depth_of(id)

  post = @posts.row(id) else return false
  if post.tags.has(code) { return true }
  parent_id = post.parent_id else return false
  @depth_of(parent_id) < post.depth and @is_in_chain(parent_id, code)
}
