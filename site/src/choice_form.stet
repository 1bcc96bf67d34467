// Choosing the days, the crop and the village that the figures are for.
import time { Date }
import web
import widgets/combobox { Option }
import ../../share/names
import ../../share/periods { Period }
import ../../src/choices { Choice, Offered }
import ./layout { Field }
import ./name_select { NameSelect }
import ./words

// It waits for a press, since a date that's half typed is a different day or none.
pub view ChoiceForm(offered: Offered, has_crop: Bool, on.choose: Choice) {
  var search = ""
  live chosen = offered.chosen
  live village = if @chosen.no_village or @chosen.village != "" {
    some(@chosen.village)
  } else {
    none
  }

  live crops = including(offered.crops, if @chosen.crop == "" { none } else { @chosen.crop })
  live options = including(offered.villages, @village).map(option_for)

  <form
    class="choice"
    aria-label="Narrow the figures"
    data-never-store=""
    on.submit={
      // allow(unchecked-edit): this only changes the address, and saves nothing.
      on.choose(read_choice(form))
      form.reset()
    }
    on.reset={@search = ""}
  >
    <Field label="First day" name="first" type="date" value={@chosen.first}/>
    <Field label="Last day" name="last" type="date" value={@chosen.last}/>
    if has_crop {
      <div>
        <label>
          "Crop"
          <select name="crop" value={@chosen.crop}>
            <option value="">"All crops"</option>
            for crop in @crops { <option value={crop}>{crop}</option> }
          </select>
        </label>
      </div>
    }
    <div>
      <label>
        "Village"
        <NameSelect
          name="village"
          aria-label="Village"
          placeholder="All villages"
          options={@options}
          typed={@search}
          is_named={it => names.key(it.label) == names.key(@search)}
          initial={@village.map(option_for)}
          on.search={@search = value}
        />
      </label>
    </div>
    <footer>
      <button class="primary">"Show"</button>
      <button
        type="button"
        class="ghost"
        on.click={
          on.choose(Choice {})
          form.reset()
        }
      >
        "Clear"
      </button>
    </footer>
  </form>
}

// An address may name a crop or a village that nobody has, and the form still has to show it.
fn including(known: [Text], chosen: Text?) -> List<Text> {
  if chosen is some(name) and not known.has(name) { [name] + known } else { known }
}

// The mark in front keeps no village apart from a field that was left empty.
fn option_for(village: Str) -> Option {
  Option { value: ":{village}", label: words.village(village) }
}

fn read_choice(first: Date?, last: Date?, crop: Text?, village: Text?) -> Choice {
  choice = Choice {
    first: first?.text() else "",
    last: last?.text() else "",
    crop: crop else "",
    village: village?.strip_prefix(":") else "",
    no_village: village == ":",
  }

  _ = Period.read(choice.first, choice.last)  // so that it's refused beside its field
  choice
}

// A link that keeps the choice, and leaves out what wasn't chosen.
pub fn link_with(choice: Choice, to: Href) -> Href {
  var link = to
  if choice.first != "" { link = web.with_query_param(link, "first", choice.first) }
  if choice.last != "" { link = web.with_query_param(link, "last", choice.last) }
  if choice.crop != "" { link = web.with_query_param(link, "crop", choice.crop) }
  if choice.village != "" { link = web.with_query_param(link, "village", choice.village) }
  if choice.no_village { link = web.with_query_param(link, "no_village", "true") }
  link
}
