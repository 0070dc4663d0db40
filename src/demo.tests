// A few weeks in the life of a made-up team, for screenshots and for tests that wander.
import test_tabs
import server/scenarios { TestClient, anonymous, checkpoint, wait }
import ../share/codes { Code }
import ../share/roles { Role }
import ./account { mailed_code, signed_in }
import ./helpers/post_calls { reply, start_topic }
import ./helpers/quake_calls { day, set_date }
import ./main { play }
import ./people
import ./quakes { Details }
import ./reset
import ./state { Magnitude }

// `topic` is the address of a topic whose posts open on several dates.
pub data DemoForum { manager: TestClient, scientist: TestClient, topic: Text }

fn colleague(name: Str, role: Role = :scientist) -> TestClient {
  (login, since) = (name.cut(' ').0.lower_ascii(), checkpoint())
  signed_in("admin").send(Server.people.invite(name, "{login}@example.com", role))
  anonymous().send(Server.reset.set_password(mailed_code(login, since), "a-password"))
  signed_in(login)
}

// Each has a code, the day it was recorded, a magnitude, a release date and a summary.
const catalog: [(Code, Str, Magnitude, Str, Str)] = [
  ("S0173a", "2026-05-23", 3.7, "2026-10-01", "Low frequency, Cerberus Fossae"),
  ("S0235b", "2026-07-26", 3.6, "2026-10-01", "Clear P and S, Cerberus Fossae"),
  ("S0325a", "2026-10-26", 3.7, "2027-01-04", "Emergent onset, possibly deep"),
  ("S0407a", "2027-01-19", 3.0, "2027-04-01", "Broadband, on a windy afternoon"),
  ("S0409d", "2027-01-21", 3.2, "2027-04-01", "Low frequency, with a possible ScS"),
  ("S0421c", "2027-02-02", 2.1, "2027-04-01", "High frequency swarm"),
  ("S0439a", "2027-02-20", 4.2, "2027-07-01", "Far side, with core phases"),
  ("S0446b", "2027-02-27", 4.0, "", "Surface waves, perhaps an impact"),
]

pub fn demo_forum() -> DemoForum {
  (mira, tomas) = (colleague("Mira Okafor", :manager), colleague("Tomas Lindqvist"))
  (yuki, ines) = (colleague("Yuki Harada"), colleague("Ines Carvalho"))
  for (code, recorded_on, magnitude, release, summary) in catalog {
    details = Details { recorded_on: day(recorded_on), magnitude, summary }
    mira.send(Server.quakes.add(code, details))
    set_date(mira, code, release)
  }

  _ = start_topic(
    mira,
    "How this forum works",
    "Name a quake by its code and it's tagged for you. Your post opens when its data does.",
  )
  wind = start_topic(
    ines,
    "Telling wind from quakes",
    "The lander's modes make a good anemometer. S0325a stays clear of them all.",
  )
  _ = reply(tomas, wind, "That test fails for S0407a, where a gust arrives just before the S wave.")
  wait(2h)

  far = start_topic(
    yuki,
    "S0439a came through the core",
    "There's an arrival 290 s after PP that I can only explain as SKS.",
  )
  _ = reply(
    ines,
    reply(tomas, far, "That needs a slower core than ours."),
    "Or a smaller one. I'll run both tonight.",
  )
  impact = start_topic(
    ines,
    "Was S0446b an impact?",
    "Surface waves at last! I've asked the orbiter team to look for a fresh crater.",
  )
  _ = reply(yuki, impact, "This morning's S0448a has the same spectrum, so there may be two.")
  wait(1h)

  crust = start_topic(
    tomas,
    "How thick is the crust under the lander?",
    "Receiver functions from S0173a and S0235b both show conversions at 2.4, 4.7 and 7.2 s.\n\nI can fit those with two layers and a crust of 20 km, or three and 39 km. Does anyone see a way to choose?",
  )
  stack = reply(
    yuki,
    crust,
    "The third peak could be a multiple. Stacking S0409d with those two makes it sharper, which favors three layers.",
  )
  doubt =
    reply(ines, stack, "Did you remove the glitch at 40 s first? It would land right on that peak.")
  _ = reply(
    tomas,
    doubt,
    "S0439a comes in steeply and has no glitch, and the peak is still there. I'm convinced.",
  )
  _ = reply(
    mira,
    crust,
    "Gravity alone allows either, but a thin crust would have to be lighter than any meteorite that we have.",
  )
  wait(20m)
  DemoForum { manager: mira, scientist: tomas, topic: "/topics/{crust}" }
}

test "no one's random clicks and typing break the page" with scenarios, test_tabs {
  set_time_limit(3m)
  play(() => {
    team = demo_forum()
    each(team.manager, team.scientist, anonymous()).open_tab(team.topic).run_random_steps(60)
  })
}
