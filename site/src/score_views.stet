// The figures and bars that show how advice has done.
import locale
import ../../src/model/tallies { BarrierCount, Tally }
import ../../src/scores { Score }
import ./words

// Keeps the farmers who tried the advice apart from those who couldn't.
pub view ScoreCards(score: Score) {
  live tally = score.tally
  live tried = @tally.helped + @tally.failed

  <div class="score">
    <div class="card stack">
      <h2>"When farmers tried it"</h2>
      <dl class="figures">
        <div class="helped"><dt>"Helped"</dt><dd>"{@tally.helped}"</dd></div>
        <div class="failed"><dt>"Didn't help"</dt><dd>"{@tally.failed}"</dd></div>
        <div>
          <dt>"Success rate"</dt>
          <dd>
            if @tried == 0 { "–" } else { {locale.percent(F64(@tally.helped) / F64(@tried))} }
          </dd>
        </div>
      </dl>
      <SuccessBar tally={@tally}/>
      <p class="muted">"Still following {score.pending.with_noun("case", "cases")}."</p>
    </div>
    <div class="card stack">
      <h2>"When they couldn't"</h2>
      <dl class="figures">
        <div class="untried">
          <dt>"Not tried, and not counted as failures"</dt><dd>"{@tally.untried}"</dd>
        </div>
      </dl>
      <BarrierBars barriers={score.barriers} total={@tally.untried}/>
    </div>
  </div>
}

// The whole bar is those who tried the advice, so untried advice has no part in it.
pub view SuccessBar(tally: Tally) {
  <span class="success-bar" role="img" aria-label={words.success(tally)}>
    if tally.helped > 0 {
      <span class="helped" style.flex-grow="{tally.helped}"></span>
    }
    if tally.failed > 0 {
      <span class="failed" style.flex-grow="{tally.failed}"></span>
    }
  </span>
}

view BarrierBars(barriers: [BarrierCount], total: Int) {
  <dl class="barriers">
    for met in barriers {
      <dt>{words.barrier(met.barrier)}</dt>
      <dd><span class="untried" style.width="{met.count * 100 / total}%"></span>"{met.count}"</dd>
    }
  </dl>
}
