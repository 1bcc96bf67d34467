// Each change that has been made to a farmer's details.
import locale
import ../../src/farmers { CorrectionLine }

pub view FarmerCorrections(lines: [CorrectionLine]) {
  <section>
    <h2>"Corrections to their details"</h2>
    <ul class="list corrections">
      for i, line in lines key i {
        <li>
          if line.name is some((was, now)) {
            <p>"Name changed from {quoted(was)} to {quoted(now)}"</p>
          }
          if line.village is some((was, now)) {
            <p>"Village changed from {quoted(was)} to {quoted(now)}"</p>
          }
          match line.phone {
            :unchanged => {}
            :hidden => <p>"Number changed"</p>
            :shown(was, now) => <p>"Number changed from {was} to {now}"</p>
          }
          <small class="muted">"{locale.date(line.day)} · {line.adviser}"</small>
        </li>
      }
    </ul>
  </section>
}

fn quoted(detail: Str) -> Text {
  if detail.is_empty() { "nothing" } else { "“{detail}”" }
}
