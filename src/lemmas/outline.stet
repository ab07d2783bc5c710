// Why rounding a move to whole units keeps it within a unit of the exact one.
part of outline

proof fn rounding_stays_close(
  share: Share,
  progress: Int,
  from: Coordinate,
  to: Coordinate,
  value: Int,
) {
  require share.is_close_to(progress)
  require 2 * ((value - from) * whole_way - (to - from) * progress).abs() <= whole_way

  claim share.leads_to(value, from, to)

  prove ((to - from) * (progress * share.whole - share.part * whole_way)).abs()
    <= 16 * max_units * share.whole
  prove 2 * (((value - from) * whole_way - (to - from) * progress) * share.whole).abs()
    <= whole_way * share.whole
}
