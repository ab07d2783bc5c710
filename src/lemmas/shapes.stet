// Why the rounded arithmetic of a move stays close to the exact curve.
part of shapes

spec fn is_rounded_down(share: Int, passed: Int, span: Int) -> Bool {
  share * span <= passed * whole_way < (share + 1) * span
}

spec fn eased(part: Int, whole: Int) -> Int { part * part * (3 * whole - 2 * part) }

// An ease never runs backward, nor more than half again as fast as a steady move.
proof fn ease_is_gentle(a: Int, b: Int, whole: Int) {
  require 0 <= a <= b <= whole

  claim 0 <= 2 * (eased(b, whole) - eased(a, whole)) <= 3 * whole * whole * (b - a)

  slope = 3 * whole * (a + b) - 2 * (a * a + a * b + b * b)
  prove eased(b, whole) - eased(a, whole) == (b - a) * slope
  prove slope == 3 * a * (whole - a) + 3 * b * (whole - b) + (b - a) * (b - a)
  prove 3 * whole * whole - 2 * slope == 3 * (whole - a - b) * (whole - a - b) + (b - a) * (b - a)
  prove 0 <= 2 * slope <= 3 * whole * whole
}

// So rounding the time down to a whole step, and then the distance, only costs a few steps.
proof fn ease_follows_time(share: Int, progress: Int, steps: Int, passed: Int, span: Int) {
  spec cube = span * span * span
  spec lost = eased(share, steps) - progress * steps * steps

  require 0 <= passed < span, share >= 0, steps > 0
  require share * span <= passed * steps < (share + 1) * span
  require 0 <= lost <= 4 * steps * steps

  claim 0 <= eased(passed, span) * steps - progress * cube <= 6 * cube

  (a, b, whole) = (share * span, passed * steps, span * steps)
  ease_is_gentle(a, b, whole)
  gap = eased(b, whole) - eased(a, whole)
  behind = eased(passed, span) * steps - progress * cube
  prove whole * whole * (b - a) <= whole * whole * span
  prove 0 <= gap <= 2 * steps * steps * cube
  prove 0 <= lost * cube <= 4 * steps * steps * cube
  prove behind * steps * steps == gap + lost * cube
  cancel_factor(behind, 6 * cube, steps * steps)
}

proof fn cancel_factor(value: Int, limit: Int, factor: Int) {
  require factor > 0, 0 <= value * factor <= limit * factor

  claim 0 <= value <= limit
}

proof fn pace_is_close(motion: Motion, share: Progress, passed: Int, span: Int) {
  require 0 <= passed < span, is_rounded_down(share, passed, span)

  claim motion.share_after(passed, span).is_close_to(motion.pace(share))

  if motion is :ease {
    ease_follows_time(share, motion.pace(share), whole_way, passed, span)
  }
}
