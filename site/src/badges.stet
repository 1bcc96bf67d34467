// Small labels that several screens share.
import ../../src/cases { Status }
import ../../src/model/tallies { BarrierCount, LossCount }
import ./words

table tone(status: Status) -> Literal {
  :needs_advice       => "warning"
  :out_of_advice      => "danger"
  :acted              => "hue-1"
  :solved             => "success"
  :advised or :closed => ""
}

pub view StatusBadge(status: Status) {
  <span class="badge {tone(status)}">{words.status(status)}</span>
}

pub view BarrierBadges(barriers: [BarrierCount]) {
  <span class="chips">
    for met in barriers {
      <span class="badge warning">
        <CountedReason reason={met.barrier.label()} count={met.count}/>
      </span>
    }
  </span>
}

pub view LossBadges(losses: [LossCount]) {
  <span class="chips">
    for loss in losses {
      <span class="badge">
        <CountedReason reason={words.closure(loss.closure)} count={loss.count}/>
      </span>
    }
  </span>
}

// The reason may wrap, but its count stays on one line with its last word.
view CountedReason(reason: Str, count: Int) {
  live last_word_at = (reason.find_last(' ') else -1) + 1

  <span>
    {reason[..@last_word_at]}<span class="counted">"{reason[@last_word_at..]} × {count}"</span>
  </span>
}
