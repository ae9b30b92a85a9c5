// Lemmas that carry the claims about the curve over to the points that are shown.
part of diagram

proof fn drawn_angles_were_sailed(book: Logbook, shown: Diagram) {
  require polar.is_curve_of(book.curve, book.samples) and draws(shown, book)

  claim were_sailed(shown.points, book.samples)

  prove every plotted in shown.points { was_sailed(plotted, book.samples) } by {
    plotted_angle_was_sailed(book, plotted)
  }
}

proof fn plotted_angle_was_sailed(book: Logbook, shown: Plotted) {
  require polar.is_curve_of(book.curve, book.samples)
  require book.curve.values().any(it => plots(shown, book, it))

  claim was_sailed(shown, book.samples)

  point = book.curve.values().first_where(it => plots(shown, book, it)) else never
  polar.angle_is_among_its_samples(book.curve, book.samples, point)
}

proof fn best_point_is_best_shown(
  book: Logbook,
  band: Band,
  sails_ids: [Text],
  goal: Goal,
  shown: [Plotted],
  advice: Plotted?,
) {
  require are_points_of(shown, book, band, sails_ids)
  require plots_if_any(advice, book, progress.best(book.curve, band, sails_ids, goal))

  claim is_best_of(advice, shown, goal)
}

proof fn runner_up_is_best_shown(
  book: Logbook,
  band: Band,
  sails_ids: [Text],
  shown: [Plotted],
  advice: Plotted,
) {
  require are_points_of(shown, book, band, sails_ids) and sails_ids.has(advice.sails.id)
  require progress.best(book.curve, band, [advice.sails.id], :upwind) is some(point)
    and plots(advice, book, point)

  claim is_best_for_its_sails(advice, shown)
}
