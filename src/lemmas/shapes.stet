// Why the rounded arithmetic of a move stays close to the exact curve.
part of shapes

spec fn is_rounded_down(share: Int, passed: Int, span: Int) -> Bool {
  share * span <= passed * whole_way < (share + 1) * span
}

spec fn eased(part: Int, whole: Int) -> Int { part * part * (3 * whole - 2 * part) }

// An ease never runs backward, nor more than half again as fast as a steady move.
proof fn ease_is_gentle(a: Int, b: Int, whole: Int) {
  require 0 <= a <= b <= whole

  claim 0 <= 2 * (eased(b, whole) - eased(a, whole)) <= 3 * whole * whole * (b - a)

  slope = 3 * whole * (a + b) - 2 * (a * a + a * b + b * b)

  // Every term on the right of these is at least 0.
  prove slope == 3 * a * (whole - a) + 3 * b * (whole - b) + (b - a) * (b - a),
    3 * whole * whole - 2 * slope == 3 * (whole - a - b) * (whole - a - b) + (b - a) * (b - a)
  prove 0 <= 2 * slope <= 3 * whole * whole
}

// So rounding the time down to one part in `parts`, and then the distance, only costs a few parts.
proof fn ease_follows_time(share: Int, progress: Int, parts: Int, passed: Int, span: Int) {
  spec cube = span * span * span
  spec lost = eased(share, parts) - progress * parts * parts

  require 0 <= passed < span, share >= 0, parts > 0
  require share * span <= passed * parts < (share + 1) * span
  require 0 <= lost <= 4 * parts * parts

  claim 0 <= eased(passed, span) * parts - progress * cube <= 6 * cube

  (a, b, whole) = (share * span, passed * parts, span * parts)
  ease_is_gentle(a, b, whole)
  behind = eased(passed, span) * parts - progress * cube
  prove 0 <= lost * cube <= 4 * parts * parts * cube
  cancel_factor(behind, 6 * cube, parts * parts)
}

proof fn cancel_factor(value: Int, limit: Int, factor: Int) {
  require factor > 0, 0 <= value * factor <= limit * factor

  claim 0 <= value <= limit
}

proof fn pace_is_close(motion: Motion, share: Progress, passed: Int, span: Int) {
  require 0 <= passed < span, is_rounded_down(share, passed, span)

  claim motion.share_after(passed, span).is_close_to(motion.pace(share))

  if motion is :ease {
    ease_follows_time(share, motion.pace(share), whole_way, passed, span)
  }
}

proof fn shares_grow(motion: Motion, early: Int, middle: Int, late: Int, span: Int) {
  require 0 <= early <= middle <= late <= span

  claim outline.are_in_order(
    motion.share_after(early, span),
    motion.share_after(middle, span),
    motion.share_after(late, span),
  )

  ease_is_gentle(early, middle, span)
  ease_is_gentle(middle, late, span)
}

proof fn follows_move(shape: Shape, next: Int, frame: Frame, time: Time) {
  require 1 <= next < shape.keys.size

  spec from = shape.keys[next - 1]
  spec to = shape.keys[next]

  require from.motion is not :hold, is_in_frame(time, frame)
  require time_of(from.frame) <= time <= time_of(to.frame)

  claim lies_along(shape.outline_at(frame, time), from.outline, to.outline, from.share_at(to, time))
}

// In either half of a frame's exposure, no control point turns back.
pub proof fn never_turns_within_a_frame(
  shape: Shape,
  frame: Frame,
  whole: Int,
  early: Time,
  middle: Time,
  late: Time,
) {
  require whole * ticks_per_frame <= early <= middle <= late <= (whole + 1) * ticks_per_frame
  require is_in_frame(early, frame), is_in_frame(late, frame)

  claim lies_on_the_way(
    shape.outline_at(frame, middle),
    shape.outline_at(frame, early),
    shape.outline_at(frame, late),
  )

  (a, b, c) =
    (shape.outline_at(frame, early), shape.outline_at(frame, middle), shape.outline_at(frame, late))
  next = shape.keys.find_where(key => key.frame > whole) else shape.keys.size
  if 0 < next < shape.keys.size and shape.keys[next - 1].motion is not :hold {
    (from, to) = (shape.keys[next - 1], shape.keys[next])
    start = time_of(from.frame)

    // All three times fall in the same move.
    follows_move(shape, next, frame, early)
    follows_move(shape, next, frame, middle)  // This one is between the other two.
    follows_move(shape, next, frame, late)    // This one may be at the next key itself.
    shares_grow(from.motion, early - start, middle - start, late - start, time_of(to.frame) - start)
    outline.keeps_order(
      from.share_at(to, early),
      from.share_at(to, middle),
      from.share_at(to, late),
      a,
      b,
      c,
      from.outline,
      to.outline,
    )
  }
}

pub proof fn near_side_is_enough(shape: Shape, next: Size, frame: Frame, near: Shape, time: Time) {
  require 1 <= next < shape.keys.size, is_in_frame(time, frame)
  require shape.keys[next - 1].motion is :hold, shape.is_near_side(next, frame, near)

  claim shape.outline_at(frame, time) == near.outline_at(frame, time)

  // Beyond the ends of `near`, both shapes rest at its nearest key.
  skipped = if frame < shape.keys[next].frame { 0 } else { next }
  ahead = near.keys.find_where(key => time_of(key.frame) > time) else near.keys.size
  if 0 < ahead < near.keys.size {
    // Both shapes are between the same two keys.
    two_keys_decide(near, ahead, frame, time)
    two_keys_decide(shape, skipped + ahead, frame, time)
  }
}

proof fn two_keys_decide(shape: Shape, next: Int, frame: Frame, time: Time) {
  require 1 <= next < shape.keys.size

  spec from = shape.keys[next - 1]
  spec to = shape.keys[next]

  require time_of(from.frame) <= time < time_of(to.frame)

  claim shape.outline_at(frame, time)
    == if from.motion is :hold and frame >= to.frame { to.outline } else { from.toward(to, time) }
}
