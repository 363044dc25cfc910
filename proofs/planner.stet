// Facts that tie a planner's free addresses to the gaps in its Staging.

part of scatter

proof fn room_is_at_an_offset(planner: Planner, size: Int) {
  require size > 0

  spec base = planner.usable.address

  claim every start in 0..planner.bounce_buffer.end() {
    if planner.has_room_at(start, size) {
      0 <= start - base < planner.usable.size and planner.staging.has_room_at(start - base, size)
    }
  }
}

proof fn room_is_in_staging(planner: Planner, size: Int) {
  claim planner.has_room_for(size) == planner.staging.can_hold(size)
  claim if planner.has_room_for(size) { size <= planner.usable.size }

  if size > 0 {
    room_is_at_an_offset(planner, size)
    prove every offset in 0..planner.usable.size {
      if planner.staging.has_room_at(offset, size) {
        planner.has_room_at(planner.usable.address + offset, size)
          and planner.staging.is_free(offset + size - 1)
      }
    }
  }
}

internal proof fn held_space_is_in_no_gap(planner: Planner, plan: Plan) {
  require planner.has_made(plan)
  require every address: u64 { not (plan.holds(address) and planner.is_free(address)) }

  spec start = plan.staging.address - planner.usable.address

  claim planner.staging.has_no_gap_in(start, start + plan.staging.size)

  staging.no_gap_where_nothing_is_free(planner.staging, start, start + plan.staging.size)
}

internal proof fn idle_planner_has_room(planner: Planner) {
  claim if planner.is_idle() {
    every size in 0..=planner.staging_capacity() { planner.has_room_for(size) }
  }

  if planner.is_idle() {
    prove every size in 1..=planner.usable.size {
      planner.has_room_at(planner.usable.address, size)
    }
  }
}
