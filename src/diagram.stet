// The shared curve for each band of wind, and what it recommends.
part proofs/diagram

import fields
import server/backend { User }
import ../share/grid { Angle, Band }
import ../share/paging { Page, PageRequest }
import ./access
import ./entries { Entry }
import ./logbook { Logbook }
import ./point_readings
import ./polar { FineKnots, MedianSpeed, Point, Pool, Sample }
import ./progress { Goal, leads_to, made_good }
import ./sails { Sails }
import ./state { State }

// A point as it's shown. `round_angle` is its pool's, and is only for links and for finding its
// neighbors. `progress` is toward the wind, and so is negative when sailing away.
pub data Plotted {
  sails: Sails,
  band: Band,
  round_angle: Angle,
  sailed_angle: Angle,
  speed: MedianSpeed,
  progress: FineKnots,
  reading_count: Int,
}

pub Plotted is fields.Fields

// A pool where a few more readings would make a point.
pub data Gap { sails: Sails, round_angle: Angle, readings_needed: Int, is_beside_best: Bool }

// `runners_up` has the best upwind point for each of the other sails, with the better ones first.
pub data Diagram {
  key band: Band,
  points: List<Plotted>,
  upwind: Plotted?,
  downwind: Plotted?,
  runners_up: List<Plotted>,
  gaps: List<Gap>,
}

// Gives a diagram for every band, from the lightest wind to the strongest.
export query all(user: User, db: State) -> List<Diagram> {
  claim if succeeds { result.map(it => it.band) == Band.all }
  claim if succeeds {
    every shown in result { has_sound_advice(shown) }
  }

  claim if succeeds {
    every shown in result { draws(shown, logbook.read(db, access.aboard(user))) }
  }

  claim if succeeds {
    every shown in result {
      were_sailed(shown.points, logbook.read(db, access.aboard(user)).samples)
    }
  }

  // The advice is one of the points, so nobody is told to set sails that have been retired.
  claim if succeeds {
    every shown in result {
      every point in shown.points { db.sail_plans.row(point.sails.id)?.is_retired == false }
    }
  }

  book = logbook.read(db, access.aboard(user))
  prove every listed in book.sails {
    db.sail_plans.row(listed.id)?.is_retired == listed.is_retired
  }

  diagrams = Band.all.map(band => Diagram(book, band))
  prove every shown in diagrams { were_sailed(shown.points, book.samples) } by {
    drawn_angles_were_sailed(book, shown)
  }

  diagrams
}

pub data PointReport { sails: Sails, point: Plotted?, readings: Page<Entry> }

// `request` says which page of its readings to give, and in what order.
export query point_report(
  user: User,
  db: State,
  band: Band,
  sails_id: Text,
  round_angle: Angle,
  request: PageRequest = PageRequest {},
) -> PointReport {
  claim if succeeds {
    plots_if_any(
      result.point,
      logbook.read(db, access.aboard(user)),
      logbook.read(db, access.aboard(user)).curve.get(Pool { sails_id, band, round_angle }),
    )
  }

  claim if succeeds {
    result.readings == point_readings.page(
      db,
      access.aboard(user),
      logbook.read(db, access.aboard(user)),
      Pool { sails_id, band, round_angle },
      request,
    )
  }

  (sailor, pool) = (access.aboard(user), Pool { sails_id, band, round_angle })
  book = logbook.read(db, sailor)
  PointReport {
    sails: sails.find(book.sails, sails_id),
    point: book.curve.get(pool).map(it => Plotted(book, it)),
    readings: point_readings.page(db, sailor, book, pool, request),
  }
}

fn Diagram.new(book: Logbook, band: Band) -> Diagram {
  claim if succeeds { result.band == band and draws(result, book) }
  claim if succeeds { has_sound_advice(result) }
  claim if succeeds {
    every point in result.points {
      book.sails.any(it => it.id == point.sails.id and not it.is_retired)
    }
  }

  in_use = book.sails.filter(it => not it.is_retired).map(it => it.id)
  upwind = progress.best(book.curve, band, in_use, :upwind)
  others = in_use
    .filter(id => id != upwind?.pool.sails_id)
    .filter_map(id => progress.best(book.curve, band, [id], :upwind))

  runners_up = progress.best_first(others, :upwind)
  prove every point in runners_up { others.has(point) }
  shown = Diagram {
    band,
    points: points(book, band, in_use),
    upwind: upwind.map(it => Plotted(book, it)),
    downwind: progress.best(book.curve, band, in_use, :downwind).map(it => Plotted(book, it)),
    runners_up: runners_up.map(it => Plotted(book, it)),
    gaps: gaps(book, band, upwind),
  }

  prove every point in shown.points { in_use.has(point.sails.id) }
  proof best_point_is_best_shown(book, band, in_use, :upwind, shown.points, shown.upwind)
  proof best_point_is_best_shown(book, band, in_use, :downwind, shown.points, shown.downwind)
  prove every other in shown.runners_up { is_best_for_its_sails(other, shown.points) } by {
    runner_up_is_best_shown(book, band, in_use, shown.points, other)
  }

  shown
}

fn Plotted.new(book: Logbook, point: Point) -> Plotted {
  claim if succeeds { plots(result, book, point) }

  Plotted {
    sails: sails.find(book.sails, point.pool.sails_id),
    band: point.pool.band,
    round_angle: point.pool.round_angle,
    sailed_angle: point.sailed_angle,
    speed: point.speed,
    progress: progress.toward(point, :upwind),
    reading_count: point.reading_count,
  }
}

// A band's points for the given sails, in order of sailed angle.
pub fn points(book: Logbook, band: Band, sails_ids: [Text]) -> List<Plotted> {
  claim if succeeds { are_points_of(result, book, band, sails_ids) }

  book.curve.values()
    .filter(it => it.pool.band == band and sails_ids.has(it.pool.sails_id))
    .map(it => Plotted(book, it))
    .sorted_by(it => (it.sailed_angle, it.sails.color))
}

const most_gaps = 4

// A pool beside the best point comes first, since it might turn out to be better. Then come those
// that need the fewest readings.
fn gaps(book: Logbook, band: Band, best: Point?) -> List<Gap> {
  claim if succeeds { can_be_sailed(result) }

  retired = book.sails.filter(it => it.is_retired).map(it => it.id)
  var pools = polar.by_pool(
    book.samples.filter(it => it.pool.band == band and not retired.has(it.pool.sails_id))
  )
  beside_best = if best is some(point) { upwind_neighbors(point.pool) } else { [] }
  for pool in beside_best {
    if not pools.has(pool) { pools[pool] = [] }
  }

  var found = pools.map((pool, logged) => Gap {
    sails: sails.find(book.sails, pool.sails_id),
    round_angle: pool.round_angle,
    readings_needed: grid.least_readings - logged.size,
    is_beside_best: beside_best.has(pool),
  })

  found.retain(it => it.readings_needed > 0 and it.round_angle >= grid.closest_heading)
  found.sort_by(it => (not it.is_beside_best, it.readings_needed, it.round_angle))
  found.truncate(most_gaps)
  found
}

fn upwind_neighbors(pool: Pool) -> List<Pool> {
  [grid.closer(pool.round_angle), grid.wider(pool.round_angle)]
    .filter_map(next => Pool { ..pool, round_angle: try next })
    .filter(it => progress.goal_at(it.round_angle) == :upwind)
}

// ## What the claims mean

// Whether a diagram has just the curve's points for its band, and for the sails that are in use.
spec fn draws(shown: Diagram, book: Logbook) -> Bool {
  are_points_of(
    shown.points,
    book,
    shown.band,
    book.sails.filter(it => not it.is_retired).map(it => it.id),
  )
}

spec fn are_points_of(shown: [Plotted], book: Logbook, band: Band, sails_ids: [Text]) -> Bool {
  wanted =
    book.curve.values().filter(it => it.pool.band == band and sails_ids.has(it.pool.sails_id))
  shown.size == wanted.size
    and (every plotted in shown {
      any point in wanted { plots(plotted, book, point) }
    })
    and (every point in wanted {
      any plotted in shown { plots(plotted, book, point) }
    })
}

spec fn plots(shown: Plotted, book: Logbook, point: Point) -> Bool {
  book.sails.first_where(it => it.id == point.pool.sails_id) == shown.sails
    and shown.band == point.pool.band
    and shown.round_angle == point.pool.round_angle
    and shown.sailed_angle == point.sailed_angle
    and shown.speed == point.speed
    and shown.reading_count == point.reading_count
    and shown.progress.units
      == progress.to_hundredths(made_good(shown.speed, shown.sailed_angle, :upwind))
}

// No point is shown closer to the wind than all of its own unquestioned readings, or wider.
spec fn were_sailed(shown: [Plotted], samples: [Sample]) -> Bool {
  every point in shown { was_sailed(point, samples) }
}

spec fn was_sailed(point: Plotted, samples: [Sample]) -> Bool {
  opaque

  samples.any(it => counts_toward(it, point) and it.velocity.angle <= point.sailed_angle)
    and samples.any(it => counts_toward(it, point) and it.velocity.angle >= point.sailed_angle)
}

spec fn counts_toward(sample: Sample, point: Plotted) -> Bool {
  sample.pool == Pool { sails_id: point.sails.id, band: point.band, round_angle: point.round_angle }
    and not sample.is_questioned
}

spec fn plots_if_any(shown: Plotted?, book: Logbook, wanted: Point?) -> Bool {
  point = wanted else return shown is none
  shown is some(plotted) and plots(plotted, book, point)
}

spec fn has_sound_advice(shown: Diagram) -> Bool {
  is_best_of(shown.upwind, shown.points, :upwind)
    and is_best_of(shown.downwind, shown.points, :downwind)
    and (every other in shown.runners_up { is_best_for_its_sails(other, shown.points) })
    and has_better_first(shown.runners_up)
    and can_be_sailed(shown.gaps)
}

// A tie goes to the point with more readings.
spec fn has_better_first(listed: [Plotted]) -> Bool {
  every i in 1..listed.size { merit(listed[i - 1]) >= merit(listed[i]) }
}

spec fn merit(point: Plotted) -> (Int, Int) {
  (made_good(point.speed, point.sailed_angle, :upwind), point.reading_count)
}

// Nobody is sent to measure a course that takes an engine.
spec fn can_be_sailed(suggested: [Gap]) -> Bool {
  every gap in suggested { gap.round_angle >= 30 }
}

spec fn is_best_for_its_sails(advice: Plotted, choices: [Plotted]) -> Bool {
  opaque

  is_best_of(advice, choices.filter(it => it.sails.id == advice.sails.id), :upwind)
}

// The advice is one of these points, and there's advice at least as good as any that leads there.
spec fn is_best_of(advice: Plotted?, choices: [Plotted], goal: Goal) -> Bool {
  opaque

  (if advice is some(chosen) { choices.has(chosen) and leads_to(chosen.sailed_angle, goal) })
    and every other in choices {
      if leads_to(other.sailed_angle, goal) {
        advice is some(chosen)
          and made_good(chosen.speed, chosen.sailed_angle, goal)
            >= made_good(other.speed, other.sailed_angle, goal)
      }
    }
}
