// Who may see what. Queries get their rows from these functions, and don't test the user
// themselves.
part of state

// Who is asking, and on what day in UTC. Only this module can make one.
pub check Viewer {
  pub readonly user_id: Text?,
  pub readonly is_team: Bool,
  pub readonly is_manager: Bool,
  pub readonly today: time.Date,
}

// Accounts are by invitation, so everyone who has one is on the team.
pub fn Viewer.new(user: User?, now: Moment) -> Viewer {
  claim result.is_team == (user is not none) and result.today == time.date(now)

  Viewer {
    user_id: user?.id,
    is_team: user is not none,
    is_manager: user is some(member) and member.role >= Role.manager.rank(),
    today: time.date(now),
  }
}

// ## Quakes

// To a visitor, a quake that isn't released is the same as one that doesn't exist.
pub fn State.quake(self, viewer: Viewer, code: Str) -> Quake? {
  claim if result is some(shown) and not viewer.is_team {
    shown.release is some(day) and day <= viewer.today
  }

  quake = try @quakes.get(code)
  is_released = quake.release is some(day) and day <= viewer.today
  if viewer.is_team or is_released { quake } else { none }
}

// The quakes that the viewer may see, in the order of their codes.
pub fn State.catalog(self, viewer: Viewer) -> List<(Text, Quake)> {
  @quakes.all().keys().filter_map(code => some((copy code, try @quake(viewer, code))))
}
