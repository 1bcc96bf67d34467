// Counting what came of some advice.
import ../../share/barriers { Barrier }
import ./attempts { Outcome }
import ./casework { Closure }

// Where one giving of some advice stands. It's lost if its case was closed while following it.
pub type Fate = ended(Outcome) | following | lost(Closure)

pub data Tally { helped: Size = 0, failed: Size = 0, untried: Size = 0 }

pub data BarrierCount { key barrier: Barrier, count: Size }

pub data LossCount { key closure: Closure, count: Size }

pub fn Tally.of(outcomes: [Outcome]) -> Tally {
  Tally {
    helped: outcomes.count(it => it is :helped(_)),
    failed: outcomes.count(it => it is :failed(_)),
    untried: outcomes.count(it => it is :not_tried(_)),
  }
}

// The chance that the advice helps the next farmer who tries it. Counting one extra success and one
// extra failure keeps a lucky 1 of 1 from outranking 9 of 10.
pub fn Tally.promise(self) -> F64 { F64(@helped + 1) / F64(@helped + @failed + 2) }

// Gives the barriers that anyone met, the commonest first.
pub fn count_barriers(outcomes: [Outcome]) -> List<BarrierCount> {
  claim every barrier: Barrier {
    count_for(result, barrier) == outcomes.count(it => it == :not_tried(barrier))
  }

  counts = Barrier.all.map(barrier => BarrierCount {
    barrier,
    count: outcomes.count(it => it == :not_tried(barrier)),
  })

  met = counts.filter(it => it.count > 0)
  prove every barrier: Barrier {
    count_for(counts, barrier) == outcomes.count(it => it == :not_tried(barrier))
  } by {
    cases barrier
  }

  prove every barrier: Barrier { count_for(met, barrier) == count_for(counts, barrier) }
  met.sorted_by(it => -it.count)
}

// Gives the reasons for which any advice was lost, the commonest first.
pub fn count_losses(fates: [Fate]) -> List<LossCount> {
  claim every closure: Closure {
    lost_for(result, closure) == fates.count(it => it == :lost(closure))
  }

  counts = Closure.all.map(closure => LossCount {
    closure,
    count: fates.count(it => it == :lost(closure)),
  })

  met = counts.filter(it => it.count > 0)
  prove every closure: Closure {
    lost_for(counts, closure) == fates.count(it => it == :lost(closure))
  } by {
    cases closure
  }

  prove every closure: Closure { lost_for(met, closure) == lost_for(counts, closure) }
  met.sorted_by(it => -it.count)
}

pub spec fn count_for(counts: [BarrierCount], barrier: Barrier) -> Int {
  counts.sum(it => if it.barrier == barrier { it.count } else { 0 })
}

pub spec fn lost_for(counts: [LossCount], closure: Closure) -> Int {
  counts.sum(it => if it.closure == closure { it.count } else { 0 })
}
