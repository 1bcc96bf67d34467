// The figures and bars that show how advice has done.
import locale
import extra/data_table { Column }
import ../../src/model/tallies { Tally }
import ../../src/scores { Score }
import ./badges { BarrierBadges, LossBadges }
import ./words

// Keeps the farmers who tried the advice apart from those who couldn't.
pub view ScoreCards(score: Score) {
  live tally = score.tally
  live tried = @tally.helped + @tally.failed

  <div class="score">
    <div class="card stack">
      <h2>"How often it was given"</h2>
      <dl class="figures">
        <div><dt>"Given"</dt><dd>"{score.given}"</dd></div>
        <div class="lost"><dt>"Lost to follow-up"</dt><dd>"{score.lost}"</dd></div>
      </dl>
      <dl class="reasons losses">
        for loss in score.losses {
          <ReasonBar reason={words.closure(loss.closure)} count={loss.count} total={score.lost}/>
        }
      </dl>
      <p class="muted">"Still following {score.pending.with_noun("case", "cases")}."</p>
    </div>
    <div class="card stack">
      <h2>"When farmers tried it"</h2>
      <dl class="figures">
        <div class="helped"><dt>"Helped"</dt><dd>"{@tally.helped}"</dd></div>
        <div class="failed"><dt>"Didn't help"</dt><dd>"{@tally.failed}"</dd></div>
        <div>
          <dt>"Success rate"</dt>
          <dd>
            if @tried == 0 { "–" } else { {locale.percent(F64(@tally.helped) / F64(@tried))} }
          </dd>
        </div>
      </dl>
      <SuccessBar tally={@tally}/>
    </div>
    <div class="card stack">
      <h2>"When they couldn't"</h2>
      <dl class="figures">
        <div class="untried">
          <dt>"Not tried, and not counted as failures"</dt><dd>"{@tally.untried}"</dd>
        </div>
      </dl>
      <dl class="reasons barriers">
        for met in score.barriers {
          <ReasonBar reason={met.barrier.label()} count={met.count} total={@tally.untried}/>
        }
      </dl>
    </div>
  </div>
}

// The whole bar is those who tried the advice, so untried advice has no part in it.
pub view SuccessBar(tally: Tally) {
  <span class="success-bar" role="img" aria-label={words.success(tally)}>
    if tally.helped > 0 {
      <span class="helped" style.flex-grow="{tally.helped}"></span>
    }
    if tally.failed > 0 {
      <span class="failed" style.flex-grow="{tally.failed}"></span>
    }
  </span>
}

view ReasonBar(reason: Str, count: Int, total: Int) {
  <dt>{reason}</dt>
  <dd><span style.width="{count * 100 / total}%"></span>"{count}"</dd>
}

// For a table whose rows each have a `score`.
pub fn score_columns() -> List<Column> {
  [
    data_table.column("score.given", "Given"),
    data_table.column("score.tally.helped", "Helped", cell_class: "short-wrap"),
    data_table.column("score.tally.failed", "Didn't help"),
    data_table.column("score.tally.untried", "Couldn't try", cell_class: "short-wrap"),
    data_table.column("score.pending", "Following"),
    data_table.column("score.lost", "Lost", cell_class: "short-wrap"),
  ]
}

// The figures in those columns, for a search to find.
pub fn score_text(score: Score) -> Text {
  Tally { helped, failed, untried } = score.tally
  "{score.given} {helped} {failed} {untried} {score.pending} {score.lost}"
}

pub view ScoreCell(score: Score, field: Str) {
  live tally = score.tally

  match field {
    "score.given" => "{score.given}"
    "score.tally.helped" => if @tally.helped + @tally.failed == 0 {
      <span class="muted">"No results yet"</span>
    } else {
      <span class="helped-cell">
        "{@tally.helped} of {@tally.helped + @tally.failed}"<SuccessBar tally={@tally}/>
      </span>
    }
    "score.tally.failed" => "{@tally.failed}"
    "score.tally.untried" => if @tally.untried == 0 {
      <span class="muted">"None"</span>
    } else {
      <span>"{@tally.untried}"<BarrierBadges barriers={score.barriers}/></span>
    }
    "score.pending" => "{score.pending}"
    else => <span>"{score.lost}"<LossBadges losses={score.losses}/></span>
  }
}
