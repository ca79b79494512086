// Measures how often, and for how long, each size of tank runs dry. This is how `size` works.
import ./calendar { Hour, YearCuts }
import ./draws { Draws, History, end_before }
import ./figures { figures_after, is_right }
import ./holding { Holding }
import ./sweep { Shortages, Sweep, findings_stay }
import ./units { Hours, Litres, Shower, volume_of }

// Measures tanks that start full, as a record's showers arrive.
pub type Survey {
  draws: Draws,
  sweep: Sweep,

  // All that it has been given.
  pub readonly holding: ProofOnly<Holding>,
  pub readonly start: ProofOnly<Hour>,
  pub readonly years: ProofOnly<YearCuts>,
  pub readonly tanks: ProofOnly<List<Litres>>,
  pub readonly showers: ProofOnly<List<Shower>> = proof_only([]),
}
  claim @sweep.years == @years and @sweep.sizes == @tanks.map(tank => volume_of(tank))
  claim @draws.is_sound() and @draws.showers == @showers
  claim @draws.history().holding == @holding and @draws.history().start == @start
  claim @sweep.has_followed(@draws.history(), @draws.ready_to)

pub fn Survey.new(holding: Holding, start: Hour, years: YearCuts, tanks: [Litres]) -> Survey {
  require tanks.is_sorted()
  claim result.holding == holding and result.start == start and result.years == years
  claim result.tanks == tanks and result.showers.is_empty()

  draws = Draws.new(holding, start, volume_of(tanks.last() else 0))
  Survey {
    sweep: Sweep.new(years, tanks, proof_only(draws.history())),
    draws,
    holding: proof_only(holding),
    start: proof_only(start),
    years: proof_only(years),
    tanks: proof_only(tanks),
  }
}

// Takes the record's next showers, in order.
pub fn Survey.add(edit self, showers: [Shower]) {
  claim @showers == old @showers + showers
  claim @holding == old @holding
    and @start == old @start
    and @years == old @years
    and @tanks == old @tanks

  @showers = proof_only(@showers + showers)
  edit draws = @draws
  spec (before, from) = (draws.history(), draws.ready_to)
  draws.add(showers)  // allow(slow-guard): checking their order is one pass over the new showers.
  proof findings_stay(@sweep, before, draws.history(), from)
  @sweep.add(draws.whole_runs(), proof_only(draws.history()), proof_only(from))
}

// Ends the record, after this many hours.
pub fn Survey.finish(take self, hours: Hours) -> Shortages {
  spec changes = (old @holding).changes_from(old @start, old @showers, hours)

  // Every tank has the plain simulation's figures, however the showers were cut into pieces.
  claim result.count() == @tanks.size
  claim every at, tank in @tanks {
    result.get(at).tank == tank and is_right(result.get(at), changes, @years)
  }

  // A bigger tank never spends more hours dry than a smaller one.
  claim every big in 0..@tanks.size {
    every small in 0..@tanks.size {
      if @tanks[small] <= @tanks[big] { result.get(big).dry_hours <= result.get(small).dry_hours }
    }
  }

  prove every big in @tanks {
    every small in @tanks {
      if small <= big {
        figures_after(changes, volume_of(big), hours).hours
          <= figures_after(changes, volume_of(small), hours).hours
      }
    }
  } by {
    figures.figures_fall_with_size(changes, volume_of(small), volume_of(big), hours)
  }

  Survey { draws, sweep, .. } = take self
  var swept = sweep
  spec (history, from) = (History { ..draws.history(), changes }, draws.ready_to)
  spec before = draws.history()
  last = draws.finish(hours)
  proof findings_stay(swept, before, history, from)
  swept.add(last, proof_only(history), proof_only(from))
  swept.finish(proof_only(history), proof_only(end_before(last, last.size, from)))
}
