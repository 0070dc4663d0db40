// A field for the quakes that a post is about without naming them.
import calls
import text_search
import widgets/combobox { Option }
import ../../share/codes { Code }
import ../../src/quakes { ListedQuake }

const max_offered = 30

// `typed` is the field's text, which its form has to pass to `check_picked` before it saves.
pub view TagPicker(label: Str, picked: List<Code>, edit typed: Text, on.change: List<Code>) {
  live catalog = Server.quakes.list()
  live offered = @catalog.map(all => matching(all, picked, @typed))

  <div class="tag-picker">
    <span>{label}</span>
    <combobox.MultiSelect
      aria-label={label}
      placeholder="Search by code or summary"
      chosen={picked.map(code => Option { value: code, label: code })}
      options={@offered}
      on.keydown={if event.key == "Enter" { event.prevent_default() }}
      on.search={@typed = value}
      on.change={on.change(Set.of(value.filter_map(option => codes.parse(option.value))).keys())}
    />
  </div>
}

// Text that's left in the field may be a quake that the post has to wait for.
pub fn check_picked(typed: Str) {
  if not typed.is_blank() {
    fail calls.invalid("Nothing was saved. Under “Also about”, pick a quake or clear the field.")
  }
}

// Enter picks the first option, so a quake that only has the text in its summary mustn't take the
// place of the one that's meant. Otherwise the newest come first.
fn matching(catalog: [ListedQuake], picked: [Code], typed: Str) -> List<Option> {
  (whole, wanted) = (codes.parse(typed), typed.trim())
  others = catalog.reversed()
    .filter(quake => quake.code != whole and not picked.has(quake.code))
    .map(option_for)
    .filter(option => text_search.contains(option.label, wanted))

  var options = others.filter(option => text_search.contains(option.value, wanted))
  if whole is some(code) { options.insert(0, option_for_code(catalog, picked, code)) }
  if not options.is_empty() or not starts_like_a_code(wanted) {
    options.append(others.filter(option => not text_search.contains(option.value, wanted)))
  }

  options.truncate(max_offered)
  options
}

fn starts_like_a_code(text: Str) -> Bool { text.bytes is ['S' | 's', '0'..='9', ..] }

fn option_for(quake: ListedQuake) -> Option {
  Option { value: quake.code, label: "{quake.code} {quake.details.summary}" }
}

fn option_for_code(catalog: [ListedQuake], picked: [Code], code: Code) -> Option {
  // The list leaves out an option that has a chip's value, so this one spells it another way.
  if picked.has(code) {
    return Option { value: code.lower_ascii(), label: "{code} (picked already)" }
  }

  catalog.first_where(quake => quake.code == code).map(option_for)
    else Option { value: code, label: "{code} (not in the catalog yet)" }
}
