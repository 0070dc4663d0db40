// Says when two forums have to look the same to a visitor, and proves that access.stet then hands
// out the same from both. The other files in this folder carry that on to each query's whole reply,
// in the functions whose names end in `keeps_secrets`. None of this code ever runs.
part of state

// The forums have the same public posts and quakes. They may differ in everything else: in which
// other posts and quakes there are, in those posts' words, figures, tags and authors, and in the
// record of dates.
pub spec fn differ_only_in_secrets(a: State, b: State, today: time.Date) -> Bool {
  (every code: Code { a.public_quake(code, today) == b.public_quake(code, today) })
    and (every id: Text { a.is_public(id, today) == b.is_public(id, today) })
    and every id: Text {
      if a.is_public(id, today) { has_same_post(a, b, id) }
    }
}

spec fn has_same_post(a: State, b: State, id: Str) -> Bool {
  post = a.posts.row(id) else return false
  b.posts.row(id) == post
    and identical(a.writings.row(id), b.writings.row(id))
    and a.names.row(post.author_id) == b.names.row(post.author_id)
}

pub spec fn Viewer.cannot_tell(self, a: State, b: State) -> Bool {
  not @is_team and differ_only_in_secrets(a, b, @today)
}

// This tests the definition above, which would prove little if few forums met it. A post that's
// held back can be added, edited, retagged or deleted, and the forum still differs only in secrets.
pub proof fn held_post_is_a_secret(a: State, b: State, today: time.Date, held_id: Text) {
  require identical(a.quakes, b.quakes) and identical(a.names, b.names)
  require a.posts.differs_only_at(b.posts, held_id)
    and a.writings.differs_only_at(b.writings, held_id)
  require not a.is_public(held_id, today) and not b.is_public(held_id, today)
  claim differ_only_in_secrets(a, b, today)

  prove every id: Text { a.is_public(id, today) == b.is_public(id, today) } by {
    stays_public(a, b, today, held_id, id)
    stays_public(b, a, today, held_id, id)
  }
}

proof fn stays_public(a: State, b: State, today: time.Date, held_id: Text, id: Text) {
  require identical(a.quakes, b.quakes) and not a.is_public(held_id, today)
  require every other: Text { other == held_id or a.posts.row(other) == b.posts.row(other) }
  claim if a.is_public(id, today) { b.is_public(id, today) }
  decreases a.depth_of(id)

  if a.is_public(id, today) and a.posts.row(id)?.parent_id is some(parent_id) {
    stays_public(a, b, today, held_id, parent_id)
  }
}

// ## What access.stet hands out
// A list is the same from both forums because it's in order, and has just the public rows.

pub proof fn same_catalog(a: State, b: State, visitor: Viewer) {
  require visitor.cannot_tell(a, b)
  claim if a.catalog(visitor) returns first and b.catalog(visitor) returns second {
    first == second
  }

  if a.catalog(visitor) returns first and b.catalog(visitor) returns second {
    same_members_sorted(first, second, (x, y) => x.0 < y.0)
  }
}

proof fn same_chain(a: State, b: State, today: time.Date, id: Str) {
  require differ_only_in_secrets(a, b, today) and a.is_public(id, today)
  claim every code: Code { a.is_in_chain(id, code) == b.is_in_chain(id, code) }
  claim every code: Code {
    if a.is_in_chain(id, code) { a.is_released(code, today) }
  }

  decreases a.depth_of(id)

  if a.posts.row(id)?.parent_id is some(parent_id) { same_chain(a, b, today, parent_id) }
}

proof fn same_copy(a: State, b: State, today: time.Date, first: Readable, second: Readable) {
  require differ_only_in_secrets(a, b, today) and a.is_public(first.id, today)
  require a.is_true_copy(first) and b.is_true_copy(second) and first.id == second.id
  claim first == second

  same_chain(a, b, today, first.id)
  same_members_sorted(first.waits_for, second.waits_for, (x, y) => x < y)
  same_opening(a, b, today, first.id, first.opening, second.opening)
}

proof fn same_opening(
  a: State,
  b: State,
  today: time.Date,
  id: Str,
  first: Opening,
  second: Opening,
) {
  require differ_only_in_secrets(a, b, today) and a.is_public(id, today)
  require a.is_public_date(id, first) and b.is_public_date(id, second)
  claim first == second

  same_chain(a, b, today, id)
  prove every code: Code {
    if a.is_in_chain(id, code) { a.quakes.row(code)?.release == b.quakes.row(code)?.release }
  } by {
    prove a.public_quake(code, today) == b.public_quake(code, today)
  }
}

proof fn same_list(a: State, b: State, visitor: Viewer, first: [Readable], second: [Readable]) {
  require visitor.cannot_tell(a, b) and a.lists(visitor, first) and b.lists(visitor, second)
  require every x in first {
    any y in second { y.id == x.id }
  }

  require every y in second {
    any x in first { x.id == y.id }
  }

  claim first == second

  prove every x in first {
    every y in second {
      if x.id == y.id { x == y }
    }
  } by {
    same_copy(a, b, visitor.today, x, y)
  }

  same_members_sorted(first, second, (x, y) => x.id < y.id)
}

pub proof fn same_posts(a: State, b: State, visitor: Viewer) {
  require visitor.cannot_tell(a, b)
  claim if a.all_posts(visitor) returns first and b.all_posts(visitor) returns second {
    first == second
  }

  if a.all_posts(visitor) returns first and b.all_posts(visitor) returns second {
    same_list(a, b, visitor, first, second)
  }
}

proof fn same_posts_in(a: State, b: State, visitor: Viewer, id: Str) {
  require visitor.cannot_tell(a, b)
  claim if a.posts_in(visitor, id) returns first and b.posts_in(visitor, id) returns second {
    first == second
  }

  if a.posts_in(visitor, id) returns first and b.posts_in(visitor, id) returns second {
    same_list(a, b, visitor, first, second)
  }
}

pub proof fn same_thread(a: State, b: State, visitor: Viewer, id: Str) {
  require visitor.cannot_tell(a, b)
  claim if a.whole_posts_in(visitor, id) returns first
      and b.whole_posts_in(visitor, id) returns second {
    first == second
  }

  same_posts_in(a, b, visitor, id)
  if a.whole_posts_in(visitor, id) returns first and b.whole_posts_in(visitor, id) returns second {
    prove every i in 0..first.size { first[i].signed == second[i].signed }
  }
}

pub proof fn same_posts_about(a: State, b: State, visitor: Viewer, code: Code) {
  require visitor.cannot_tell(a, b)
  claim if a.whole_posts_about(visitor, code) returns first
      and b.whole_posts_about(visitor, code) returns second {
    first == second
  }

  same_posts(a, b, visitor)
  if a.whole_posts_about(visitor, code) returns first
      and b.whole_posts_about(visitor, code) returns second {
    prove every i in 0..first.size { first[i].signed == second[i].signed }
  }
}

pub proof fn same_references(a: State, b: State, visitor: Viewer, cited: [Address]) {
  require visitor.cannot_tell(a, b)
  claim if a.references(visitor, cited) returns first
      and b.references(visitor, cited) returns second {
    first == second
  }

  same_leads(a, b, visitor, cited)
  if a.references(visitor, cited) returns first and b.references(visitor, cited) returns second {
    prove every i in 0..first.size { first[i] == second[i] } by {
      same_reference(a, b, visitor, first[i], second[i])
    }
  }
}

proof fn same_leads(a: State, b: State, visitor: Viewer, cited: [Address]) {
  require visitor.cannot_tell(a, b)
  claim cited.filter(address => a.leads_somewhere(visitor, address))
    == cited.filter(address => b.leads_somewhere(visitor, address))
}

proof fn same_reference(a: State, b: State, visitor: Viewer, first: Reference, second: Reference) {
  require visitor.cannot_tell(a, b) and a.leads_somewhere(visitor, first.address)
  require a.is_true_reference(first)
    and b.is_true_reference(second)
    and first.address == second.address
  claim first == second

  same_opening(a, b, visitor.today, target_of(first.address), first.opening, second.opening)
}

pub proof fn same_quake(a: State, b: State, visitor: Viewer, code: Code) {
  require visitor.cannot_tell(a, b)
  claim a.release(visitor, code) == b.release(visitor, code)
  claim if a.quake(visitor, code) returns first and b.quake(visitor, code) returns second {
    first == second
  }

  prove a.public_quake(code, visitor.today) == b.public_quake(code, visitor.today)
}

pub proof fn same_words(a: State, b: State, visitor: Viewer, id: Str) {
  require visitor.cannot_tell(a, b)
  claim if a.signed(visitor, id) returns first and b.signed(visitor, id) returns second {
    first == second
  }

  claim if a.writing(visitor, id) returns first and b.writing(visitor, id) returns second {
    first == second
  }
}
