// A rule that compares two plots.

part of growfold

// Whatever the tolerance, a plot has the full plot's strokes, and passes near all of their spots.
pub proof fn a_tolerance_only_thins(growth: Growth, settings: PlotSettings) {
  require settings.tolerance > 0

  claim if growth.plot(PlotSettings { ..settings, tolerance: 0 }) returns full
      and growth.plot(settings) returns drawn {
    are_thinned(drawn, full, settings.tolerance)
  }
}
