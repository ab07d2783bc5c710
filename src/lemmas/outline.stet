// Why rounding a move to whole units keeps it within a unit of the exact one.
part of outline

proof fn rounding_stays_close(
  share: Share,
  progress: Int,
  from: Coordinate,
  to: Coordinate,
  value: Int,
) {
  require share.is_close_to(progress)
  require 2 * ((value - from) * whole_way - (to - from) * progress).abs() <= whole_way

  claim share.leads_to(value, from, to)

  prove ((to - from) * (progress * share.whole - share.part * whole_way)).abs()
    <= 16 * max_units * share.whole
}

pub spec fn are_in_order(early: Share, middle: Share, late: Share) -> Bool {
  early.whole == middle.whole
    and middle.whole == late.whole
    and early.part <= middle.part <= late.part
}

proof fn value_keeps_order(
  early: Share,
  middle: Share,
  late: Share,
  a: Int,
  b: Int,
  c: Int,
  from: Int,
  to: Int,
) {
  require are_in_order(early, middle, late)
  require early.leads_to(a, from, to), middle.leads_to(b, from, to), late.leads_to(c, from, to)

  claim min(a, c) - 1 <= b <= max(a, c) + 1
}

proof fn point_keeps_order(
  early: Share,
  middle: Share,
  late: Share,
  a: Point,
  b: Point,
  c: Point,
  from: Point,
  to: Point,
) {
  require are_in_order(early, middle, late)
  require a.is_along(from, to, early), b.is_along(from, to, middle), c.is_along(from, to, late)

  claim b.is_on_the_way(a, c)

  value_keeps_order(early, middle, late, a.x, b.x, c.x, from.x, to.x)
  value_keeps_order(early, middle, late, a.y, b.y, c.y, from.y, to.y)
}

pub proof fn keeps_order(
  early: Share,
  middle: Share,
  late: Share,
  a: [Spoke],
  b: [Spoke],
  c: [Spoke],
  from: [Spoke],
  to: [Spoke],
) {
  require are_in_order(early, middle, late)
  require lies_along(a, from, to, early),
    lies_along(b, from, to, middle),
    lies_along(c, from, to, late)

  claim lies_on_the_way(b, a, c)

  prove every i in 0..b.size {
    b[i].inner.is_on_the_way(a[i].inner, c[i].inner)
      and b[i].outer.is_on_the_way(a[i].outer, c[i].outer)
  } by {
    point_keeps_order(
      early,
      middle,
      late,
      a[i].inner,
      b[i].inner,
      c[i].inner,
      from[i].inner,
      to[i].inner,
    )
    point_keeps_order(
      early,
      middle,
      late,
      a[i].outer,
      b[i].outer,
      c[i].outer,
      from[i].outer,
      to[i].outer,
    )
  }
}
