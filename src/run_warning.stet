// The warning that comes with a run's list. A wrong file's pinned row stays when its run is
// removed, and can leave the collection's real best on offer.
import server/backend { User }
import ../share/runs { Run }
import ./entries { best_rival }
import ./ranking { TrayKey, outdoes, tray_of }
import ./state { Specimen, State }

// A specimen outside the run that will be a spare only because of those that stay, and the number
// of the one that it will be shown beside.
pub data AtRisk { key number: Int, beside: Int }

// Rule 18: whether it names each specimen that needs a warning, and no other.
pub spec fn is_exact(warning: [AtRisk], db: State, run: Run) -> Bool {
  opaque

  (every warned in warning {
    any specimen: Specimen {
      db.holds(specimen) and specimen.number == warned.number and db.needs_warning(run, specimen)
    }
  })
    and every number: Int {
      if db.saved(number) is some(specimen) and db.needs_warning(run, specimen) {
        any warned in warning { warned.number == specimen.number }
      }
    }
}

pub fn warning_for(db: State, user: User, run: Run) -> List<AtRisk> {
  claim succeeds == state.is_of_family(user)
  claim if succeeds { is_exact(result, db, run) }

  trays = db.trays(user)
  prove every tray in trays {
    every it in tray {
      db.holds(it) and db.needs_warning(run, it) == is_at_risk(it, tray, run)
    }
  } by {
    judge_by_tray(db, tray, tray_of(tray[0].fossil), run)
  }

  found = trays.flat_map(tray => at_risk_in(tray, run))
  prove every warned in found {
    any specimen: Specimen {
      db.holds(specimen) and specimen.number == warned.number and db.needs_warning(run, specimen)
    }
  }

  prove every tray in trays {
    every it in tray {
      if db.needs_warning(run, it) {
        any warned in found { warned.number == it.number }
      }
    }
  }

  prove is_exact(found, db, run)
  found.sorted_by(it => it.number)
}

// `needs_warning`, judged from one tray.
spec fn is_at_risk(specimen: Specimen, tray: [Specimen], run: Run) -> Bool {
  opaque

  own = specimen.fossil.measures
  not run.has(specimen.number)
    and specimen.standing is not :pinned
    and (any other in tray { other.outlasts(run) and outdoes(other.fossil.measures, own) })
    and every other in tray {
      run.has(other.number) or not outdoes(other.fossil.measures, own)
    }
}

// Only a specimen's own tray can outdo it.
proof fn judge_by_tray(db: State, tray: [Specimen], key: TrayKey, run: Run) {
  require db.is_tray(tray, key)
  claim every it in tray { db.needs_warning(run, it) == is_at_risk(it, tray, run) }
}

fn at_risk_in(tray: [Specimen], run: Run) -> List<AtRisk> {
  claim every warned in result {
    any it in tray { it.number == warned.number and is_at_risk(it, tray, run) }
  }

  claim every it in tray {
    if is_at_risk(it, tray, run) {
      any warned in result { warned.number == it.number }
    }
  }

  outside = tray.filter(it => not run.has(it.number))
  staying = tray.filter(it => run.has(it.number) and it.standing is not :unpinned)
  (best_outside, best_staying) = (state.leaders(outside), state.leaders(staying))

  prove every it in outside {
    is_at_risk(it, tray, run)
      == (it.standing is not :pinned
        and best_rival(it.fossil, best_outside) is none
        and best_rival(it.fossil, best_staying) is not none)
  }

  outside.filter_map(it => {
    if it.standing is :pinned or best_rival(it.fossil, best_outside) is not none { return none }
    AtRisk { number: it.number, beside: (try best_rival(it.fossil, best_staying)).number }
  })
}
