// Ticking quakes in the catalog. A data table's own selection drops whatever a search hides, so
// these keep the ticks beside it.
import extra/data_table { Column }
import extra/data_table/selection { Selection }
import ../../share/codes { Code }
import ../../src/quakes { ListedQuake }

pub type Ticks = Selection<Code>

pub fn column() -> Column {
  Column { ..data_table.actions_column("Select"), cell_class: "tick" }
}

fn keyed(quakes: [ListedQuake]) -> List<(Text, Code)> {
  quakes.map(quake => ("{quake.code}", copy quake.code))
}

// `shown` has the table's page, of which a click with Shift ticks a run.
pub view RowTick(code: Code, shown: List<ListedQuake>, edit ticks: Ticks) {
  <input
    type="checkbox"
    aria-label="Select {code}"
    checked={@ticks.picked.has(code)}
    on.click={
      at = shown.find_where(quake => quake.code == code) else return
      @ticks.click(keyed(shown), at, event.shift)
    }
  />
}

pub view PageTick(shown: List<ListedQuake>, edit ticks: Ticks) {
  live count = shown.count(quake => @ticks.picked.has(quake.code))

  <input
    type="checkbox"
    aria-label="Select all rows shown"
    disabled={shown.is_empty()}
    checked={0 < @count == shown.size}
    indeterminate={0 < @count < shown.size}
    on.change={@ticks.set(keyed(shown), checked)}
  />
}

// `found` has the quakes that match the search, on every page.
pub view TickCount(count: Int, found: List<ListedQuake>, edit ticks: Ticks) {
  <div class="row ticks">
    <span class="tick-count" role="status">"{count.with_commas()} ticked in all"</span>
    if not found.all(quake => @ticks.picked.has(quake.code)) {
      <button class="ghost small" on.click={@ticks.set(keyed(found), true)}>
        "Select all {found.size.with_commas()}"
      </button>
    }
    if count > 0 {
      <button class="ghost small" on.click={@ticks = selection.empty()}>"Clear selection"</button>
    }
  </div>
}
