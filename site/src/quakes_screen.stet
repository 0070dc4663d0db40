// The catalog. The server sends a visitor only the quakes that are released.
import icons { Icon }
import locale
import extra/data_table { DataTable }
import ../../share/codes { Code }
import ../../src/account
import ../../src/quakes
import ./layout { Shell }
import ./marks { ReleaseBadge }
import ./quake_forms { NewQuakeDialog }
import ./release_dialog { ReleaseDialog }

view QuakesScreen() at "/quakes" in Shell {
  live me = await Server.account.me()
  live catalog = await Server.quakes.list()
  live columns = [
    data_table.column("code", "Quake"),
    data_table.column("details.summary", "Summary", cell_class: "wrap"),
    data_table.column("details.recorded_on", "Recorded"),
    data_table.column("details.magnitude", "Magnitude"),
    data_table.column("release", "Release"),
  ]
  live table = data_table.table(
    @catalog,
    quake => copy quake.code,
    @columns,
    default_sort: "-code",
    selectable: @me.is_manager,
  )
  var is_adding = false
  var dating = List<Code>()

  <title>"Quakes"</title>
  <header>
    <hgroup>
      <h1>"Quakes"</h1>
      <p>
        if @me.is_team {
          "Everything that we've recorded. A quake's data is released at 00:00 UTC on its date."
        } else {
          "The quakes whose data has been released."
        }
      </p>
    </hgroup>
    if @me.is_manager {
      <button class="primary" on.click={@is_adding = true}>
        <Icon name={icons.plus}/>
        "Add a quake"
      </button>
    }
  </header>
  <DataTable
    table={@table}
    label="Quakes"
    empty={if @me.is_team { "The catalog is empty." } else { "No quakes have been released yet." }}
  >
    view cell(quake, field) {
      match field {
        "details.recorded_on" => "{locale.date(quake.details.recorded_on)}"
        "code" => <a class="quake-code" href="/quakes/{quake.code}">{quake.code}</a>
        "release" => <ReleaseBadge release={quake.release} today={@me.today}/>
        else => "{@table.cell_text(quake, field)}"
      }
    }
    view buttons() {
      if @me.is_manager {
        <button
          disabled={@table.selected.size == 0}
          on.click={@dating = @table.selected_rows().map(quake => copy quake.code)}
        >
          <Icon name={icons.calendar}/>
          "Set a date for the ticked quakes"
        </button>
      }
    }
  </DataTable>
  if @is_adding { <NewQuakeDialog on.close={@is_adding = false}/> }
  if not @dating.is_empty() {
    <ReleaseDialog
      chosen={@dating}
      today={@me.today}
      on.close={
        @dating = []
        @table.clear_selection()
      }
    />
  }
}
