// A field for the quakes that a post is about without naming them.
import calls
import text_search
import widgets/combobox { Option }
import ../../share/codes { Code }
import ../../src/quakes { ListedQuake }

const max_offered = 30

// `typed` is the field's text, which its form has to pass to `check_picked` before it saves.
pub view TagPicker(label: Str, picked: List<Code>, edit typed: Text, on.change: List<Code>) {
  live catalog = Server.quakes.list()
  live offered = @catalog.map(all => matching(all, @typed))

  <div class="tag-picker">
    <span>{label}</span>
    <combobox.MultiSelect
      aria-label={label}
      placeholder="Search by code or summary"
      chosen={picked.map(code => Option { value: code, label: code })}
      options={@offered}
      on.keydown={if event.key == "Enter" { event.prevent_default() }}
      on.search={@typed = value}
      on.change={on.change(value.filter_map(option => codes.parse(option.value)))}
    />
  </div>
}

// Text that's left in the field may be a quake that the post has to wait for.
pub fn check_picked(typed: Str) {
  if not typed.is_blank() {
    fail calls.invalid("Nothing was saved. Under “Also about”, pick a quake or clear the field.")
  }
}

// The newest quakes come first. A whole code is offered even if it isn't in the catalog yet.
fn matching(catalog: [ListedQuake], typed: Str) -> List<Option> {
  var options = catalog.reversed()
    .map(quake => Option { value: quake.code, label: "{quake.code} {quake.details.summary}" })
    .filter(option => text_search.contains(option.label, typed.trim()))

  options.truncate(max_offered)
  if codes.parse(typed) is some(code) and not catalog.any(quake => quake.code == code) {
    options.push(Option { value: code, label: "{code} (not in the catalog yet)" })
  }

  options
}
