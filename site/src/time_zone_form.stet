// An admin's choice of the line's time zone.
import editing { Draft }
import locale
import text_search
import widgets/combobox
import widgets/toasts
import ../../src/line { Calendar }

pub view TimeZoneForm(calendar: Calendar) {
  var draft = Draft.of(calendar.time_zone)
  live typed = @draft.text().replace(" ", "_")
  live matches = calendar.known_zones.filter(name => text_search.contains(name, @typed))

  <form
    class="card short-form"
    edits={edit @draft}
    key={1}
    on.submit={
      await Server.line.set_time_zone(form)
      toasts.show("The time zone is saved.", kind: :success)
    }
  >
    <label>
      "Time zone"
      <combobox.Combobox
        aria-label="Time zone"
        text={@draft.text()}
        options={@matches[..min(@matches.size, 20)]}
        on.input={@draft.set(value)}
        on.pick={@draft.set(value)}
      >
        view row(name) { {name} }
      </combobox.Combobox>
    </label>
    <p class="muted">
      "Waiting days are counted by this zone, where it's {locale.date(calendar.today, :full)}."
    </p>
    <button>"Save the time zone"</button>
  </form>
}
