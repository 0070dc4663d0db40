// The catalog. The server sends a visitor only the quakes that are released.
import icons { Icon }
import locale
import extra/data_table
import extra/data_table/selection
import ../../share/codes { Code }
import ../../src/account
import ../../src/quakes { ListedQuake }
import ./layout { Shell }
import ./marks { ReleaseBadge }
import ./quake_forms { NewQuakeDialog }
import ./release_dialog { ReleaseDialog }
import ./ticks { PageTick, RowTick, TickCount, Ticks }

view QuakesScreen() at "/quakes" in Shell {
  live me = await Server.account.me()
  live catalog = await Server.quakes.list()
  live tick_columns: List<data_table.Column> = if @me.is_manager { [ticks.column()] } else { [] }
  live columns = @tick_columns + [
    data_table.column("code", "Quake"),
    data_table.column("details.summary", "Summary", cell_class: "wrap"),
    data_table.column("details.recorded_on", "Recorded"),
    data_table.column("details.magnitude", "Magnitude"),
    data_table.column("release", "Release"),
  ]
  live table = data_table.table(@catalog, quake => copy quake.code, @columns, default_sort: "-code")
  live shown = @table.page.map(row => copy row.record)
  var marked: Ticks = selection.empty()
  live ticked = @catalog.map(quake => copy quake.code).filter(code => @marked.picked.has(code))
  var is_adding = false
  var dating = List<Code>()

  <title>"Quakes"</title>
  <header>
    <hgroup>
      <h1>"Quakes"</h1>
      <p>
        if @me.is_team {
          "Everything that we've recorded. A quake's data is released at 00:00 UTC on its date."
        } else {
          "The quakes whose data has been released."
        }
      </p>
    </hgroup>
    if @me.is_manager {
      <button class="primary" on.click={@is_adding = true}>
        <Icon name={icons.plus}/>
        "Add a quake"
      </button>
    }
  </header>
  <div class="stack">
    <data_table.Toolbar table={@table}>
      if @me.is_manager {
        <button disabled={@ticked.is_empty()} on.click={@dating = @ticked}>
          <Icon name={icons.calendar}/>
          "Set a date for the ticked quakes"
        </button>
      }
    </data_table.Toolbar>
    if @me.is_manager {
      <TickCount count={@ticked.size} found={@table.matching_rows()} ticks={edit @marked}/>
    }
    <data_table.Table
      table={@table}
      label="Quakes"
      empty={
        if @me.is_team { "The catalog is empty." } else { "No quakes have been released yet." }
      }
    >
      view header(index, column) {
        if column.is_actions {
          <th class="tick"><PageTick shown={@shown} ticks={edit @marked}/></th>
        } else {
          <data_table.Header table={@table} index={index} column={column}/>
        }
      }
      view cell(quake, field) {
        match field {
          "actions" => <RowTick code={quake.code} shown={@shown} ticks={edit @marked}/>
          "details.recorded_on" => "{locale.date(quake.details.recorded_on)}"
          "code" => <a class="quake-code" href="/quakes/{quake.code}">{quake.code}</a>
          "release" => <ReleaseBadge release={quake.release} today={@me.today}/>
          else => "{@table.cell_text(quake, field)}"
        }
      }
    </data_table.Table>
    <data_table.Footer table={@table} label="Quakes"/>
  </div>
  if @is_adding { <NewQuakeDialog on.close={@is_adding = false}/> }
  if not @dating.is_empty() {
    <ReleaseDialog
      chosen={@dating}
      today={@me.today}
      on.close={
        @dating = []
        @marked = selection.empty()
      }
    />
  }
}
