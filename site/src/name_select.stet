// A field for choosing a village or a problem, by picking it or by typing its whole name.
import widgets/combobox { Option, SearchableSelect }
import ../../share/searches

// `typed` is what `on.search` was last given, and `is_named` says whether it's an option's name.
pub view NameSelect(
  name: HtmlName,
  options: [Option],
  initial: Option?,
  typed: Str,
  is_named: fn(Option) -> Bool,
  on.search: Text,
  ...SearchableSelect,
) {
  live found = searches.matching(options, typed, it => [it.label])
  live named = @found.filter(is_named)

  // Twins that an earlier release let in share a name, so those have to be told apart by label.
  live offered = @found.map(it => if @named == [it] { respelled(it, typed.trim()) } else { it })

  <SearchableSelect
    name={name}
    options={@offered}
    initial={initial}
    on.search={on.search(value)}
    ...
  />
}

// A SearchableSelect takes only an option's own label, give or take capitals. So any other spelling
// that's typed has to stand in as the label.
fn respelled(option: Option, typed: Str) -> Option {
  if option.label.equals_no_case_ascii(typed) { option } else { Option { ..option, label: typed } }
}
