// Small labels that several screens share.
import ../../src/cases { Status }
import ../../src/model/tallies { BarrierCount, LossCount }
import ./words

table tone(status: Status) -> Literal {
  :needs_advice       => "warning"
  :out_of_advice      => "danger"
  :acted              => "hue-1"
  :solved             => "success"
  :advised or :closed => ""
}

pub view StatusBadge(status: Status) {
  <span class="badge {tone(status)}">{words.status(status)}</span>
}

pub view BarrierBadges(barriers: [BarrierCount]) {
  <span class="chips">
    for met in barriers {
      <span class="badge warning">"{words.barrier(met.barrier)} × {met.count}"</span>
    }
  </span>
}

pub view LossBadges(losses: [LossCount]) {
  <span class="chips">
    for loss in losses {
      <span class="badge">"{words.closure(loss.closure)} × {loss.count}"</span>
    }
  </span>
}
