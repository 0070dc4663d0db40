// What a data manager sends to keep the catalog and its dates.
import calls { Seen }
import time
import server/scenarios { TestClient }
import ../../share/codes { Code }
import ../quakes { Details }
import ../releases { Plan }
import ../state { Summary }

pub fn day(text: Str) -> time.Date { time.Date.parse(text) else panic("not a date: {text}") }

pub fn details_with(summary: Summary) -> Details {
  Details { recorded_on: day("2026-12-01"), magnitude: 3.1, summary }
}

pub fn add_quake(manager: TestClient, code: Str, summary: Summary = "Near Cerberus") {
  manager.send(Server.quakes.add(code, details_with(summary)))
}

// `date` is "" for none.
pub fn plan_of(manager: TestClient, code: Code, date: Str) -> Plan {
  manager.send(Server.releases.plan([code], time.Date.parse(date)))
}

pub fn set_date(manager: TestClient, code: Code, date: Str) {
  manager.send(Server.releases.set_dates(Seen.of(plan_of(manager, code, date))))
}

pub fn add_dated_quake(manager: TestClient, code: Code, date: Str) {
  add_quake(manager, code)
  set_date(manager, code, date)
}
