// Turns scattered buffers into transfers that a device will accept. Only the bytes that the device
// can't use in place are copied, through a bounce buffer.
//
// Make one Planner for each device. For each request, call plan, make the plan's copies_before, run
// its transfers in order, make its copies_after, and then call release. If the device may deliver
// less than was asked for, make the plan's copies_after_first in place of its copies_after.
//
// For a device that takes a request one command at a time, call start_job, and then next_step for
// each command's plan.

pub module

part placing, jobs, steps, plan_terms, job_terms, proofs/planner, proofs/jobs, proofs/dividing

import ./aligned { find_aligned_block }
import ./bytewise {
  addresses_of, are_staged_in, copies_only_what_it_must, count_in, first_of, is_cut_short,
  last_aligned_block, moves_needed, moves_of, piece_count, pieces_for, pieces_needed,
  reversed_moves, room_for, room_needed, rounded_up, starts_aligned_block, total_piece_count,
}
import ./delivery { bytes_staged, first_bytes_of }
import ./fit { all_fit, count_pieces, fewer_bytes_fit, fits, measure }
import ./layout { Layout, NoRoom, can_stage_in, lay_out, lay_out_whole, split }
import ./limits as device
import ./proofs/counts { inner_bytes_cross_no_line, staged_part_takes_pieces }
import ./proofs/cuts
import ./proofs/few_pieces { pieces_are_few }
import ./proofs/in_place { first_byte_in_place_is_aligned, the_rest_stays_in_place }
import ./proofs/moves
import ./proofs/multiples { multiples_of_multiples, multiples_subtract }
import ./proofs/parts { cutting_keeps_pieces, pieces_only_grow, the_rest_needs_no_more }
import ./proofs/room { cutting_keeps_room, no_room_means_no_copies, room_only_grows }
import ./span_queue { SpanQueue }
import ./spans { are_runs, are_spans, bytes_before_longer, cut_from, cut_to, total_size }
import ./staging { Space, Staging }
import ./too_long { length_unit }

pub type Limits = device.Limits
pub type LimitsError = device.LimitsError
pub type Span = spans.Span
pub type ByteCopy = spans.ByteCopy

pub type Direction = to_device | from_device | both_ways

pub type SetupError =
  | bad_limits(LimitsError)
  | bounce_buffer_out_of_reach
  | bounce_buffer_crosses_line

SetupError is Shown {
  fn text(self) -> Text {
    match self {
      :bad_limits(error) => "{error}"
      :bounce_buffer_out_of_reach => "the device can't reach all of the bounce buffer"
      :bounce_buffer_crosses_line => "the bounce buffer can't cross a multiple of boundary"
    }
  }
}

// Only bounce_buffer_busy is worth retrying, once another plan has been released.
pub type Refusal =
  | buffer_wraps(Int)
  | buffer_in_bounce_buffer(Int)
  | total_too_large
  | total_not_aligned
  | block_too_large  // Only a job's step gets this.
  | bounce_buffer_too_small
  | request_too_long
  | bounce_buffer_busy

Refusal is Shown {
  fn text(self) -> Text {
    match self {
      :buffer_wraps(index) => "buffer {index} runs past the last address"
      :buffer_in_bounce_buffer(index) => "buffer {index} overlaps the bounce buffer"
      :total_too_large => "the buffers add up to more than 2^56 bytes"
      :total_not_aligned => "the buffers don't add up to a multiple of size_alignment"
      :block_too_large => "one block needs more pieces than a list holds, even if it's copied"
      :bounce_buffer_too_small => "the request needs more than the whole bounce buffer"
      :request_too_long =>
        "the buffers add up to more than 2^24 times max_piece_size, or 2^25 times boundary"
      :bounce_buffer_busy => "other plans hold the part of the bounce buffer that's needed"
    }
  }
}

// A count of delivered bytes that's above the request's total, or below zero.
pub data ImpossibleDelivery { delivered: Int, total: Int }

ImpossibleDelivery is Shown {
  fn text(self) -> Text {
    "a device can't have delivered {@delivered} of {@total} bytes"
  }
}

// A plan can't be copied or dropped, so its staging space is released exactly once.
pub unique type Plan {
  pub readonly pieces: List<Span>,  // These are the pieces of all the transfers, in order.
  pub readonly copies_before: List<ByteCopy>,
  pub readonly copies_after: List<ByteCopy>,  // These are only right if every byte was delivered.
  pub readonly staging: Span,  // The part of the bounce buffer that it holds, which may be empty.
  pub readonly start: Size,  // Where a job's step starts in the whole request. Otherwise it's 0.
  pub readonly size: Size,  // How many bytes it transfers.
  max_pieces: Size,
  planner_id: Int,
} must finish
  claim @max_pieces > 0
  claim total_size(@pieces) == @size
  claim every piece in @pieces { piece.is_in_or_clear_of(@staging) }
  claim every each in @copies_after { each.size > 0 }

// Returns the lists to hand to the device, in order, as in `for pieces in plan.transfers()`.
pub fn Plan.transfers(self) -> ListParts<Span> {
  claim result.remaining().flat_map(transfer => transfer) == @pieces

  @pieces.chunks(@max_pieces)
}

pub fn Plan.transfer_count(self) -> Int {
  claim result == @transfers().remaining().size

  @pieces.size.ceil_div(@max_pieces)
}

// Returns the copies to make in place of copies_after, if the device delivered only the request's
// first bytes. Count them across the transfers, in order. Once one stops short, no later bytes
// count.
pub fn Plan.copies_after_first(self, delivered: Int) -> List<ByteCopy> fails ImpossibleDelivery {
  claim never panics
  claim terminates
  claim fails == (delivered < 0 or delivered > total_size(@pieces))

  // proved.stet shows that these are just the bytes that were delivered to the staging space.
  claim if succeeds {
    staged = count_in(@staging, first_of(addresses_of(@pieces), delivered))
    is_cut_short(result, @copies_after)
      and moves_of(result) == first_of(moves_of(@copies_after), staged)
  }

  if not 0 <= delivered <= @size { fail ImpossibleDelivery { delivered, total: @size } }

  // The copies move the staged bytes in the request's order, so it's enough to count those.
  first_bytes_of(@copies_after, bytes_staged(@pieces, @staging, delivered))
}

// A planner can't be copied, since both copies would hand out the same staging space.
pub unique type Planner {
  pub readonly limits: Limits,
  pub readonly bounce_buffer: Span,
  id: Int,  // Nothing else tells its plans from those of a planner that was set up and used alike.
  usable: Span,  // This is the bounce buffer from its first aligned address on.
  staging: Staging,
}
  claim can_stage_in(@limits, @usable)
  claim @usable.size == @staging_capacity()
  claim @usable.size == 0 or @usable.end() == @bounce_buffer.end()
  claim @staging.capacity == @usable.size and @staging.alignment == @limits.address_alignment

// The planner must be the only user of its bounce buffer. With an empty one, it refuses any request
// that needs copying.
pub fn Planner.new(limits: Limits, bounce_buffer: Span) -> Planner fails SetupError uses Random {
  claim succeeds
    == (limits.error() is none
      and limits.reaches(bounce_buffer)
      and limits.is_between_lines(bounce_buffer.address, bounce_buffer.size))
  claim if succeeds {
    result.limits == limits and result.bounce_buffer == bounce_buffer
  }

  claim if succeeds { result.is_idle() }

  Planner.with_id(limits, bounce_buffer, Random.below(Int.max_value()))
}

// Does what new does, for a host that has no random numbers. No other planner may have had this id,
// not even one that this replaces, or release would take that one's plans for its own.
pub fn Planner.with_id(limits: Limits, bounce_buffer: Span, id: Int) -> Planner fails SetupError {
  claim succeeds
    == (limits.error() is none
      and limits.reaches(bounce_buffer)
      and limits.is_between_lines(bounce_buffer.address, bounce_buffer.size))
  claim if succeeds {
    result.limits == limits and result.bounce_buffer == bounce_buffer and result.id == id
  }

  claim if succeeds { result.is_idle() }
  claim never panics

  // The errors that a boundary adds come after all of the others.
  if limits.basic_error() is some(error) { fail :bad_limits(error) }
  if not limits.reaches(bounce_buffer) { fail :bounce_buffer_out_of_reach }
  if limits.boundary_error() is some(error) { fail :bad_limits(error) }
  if limits.has_line_in(bounce_buffer) { fail :bounce_buffer_crosses_line }

  usable = bounce_buffer.from_aligned(limits.address_alignment)
  proof if usable.size > 0 {
    inner_bytes_cross_no_line(
      limits, bounce_buffer.address, bounce_buffer.size, usable.address, usable.size,
    )
  }

  Planner {
    limits,
    bounce_buffer,
    id,
    usable,
    staging: Staging.new(usable.size, limits.address_alignment),
  }
}

// Returns how many bytes of the bounce buffer can be used and aren't held by a plan.
pub fn Planner.free_staging_size(self) -> Int { @staging.free_size() }

pub fn Planner.plan(edit self, buffers: [Span], direction: Direction) -> Plan fails Refusal {
  // Every request gets a plan or a refusal, unless the host runs out of memory.
  claim never panics
  claim terminates

  // A refused request keeps no staging space.
  claim if fails { identical(self, old self) }

  claim @has_setup_of(old self)
  claim if succeeds { @has_made(result) }

  // A plan's staging space was free, and it's all that's taken.
  claim if succeeds { @has_reserved(result, old self) }

  // Every transfer meets all the limits.
  claim if succeeds {
    every transfer in result.transfers().remaining() {
      1 <= transfer.size <= @limits.max_pieces and every piece in transfer { @limits.allows(piece) }
    }
  }

  // The pieces go in as few transfers as will hold them, so a list that fits in one stays whole.
  claim if succeeds {
    (result.transfers().remaining().size - 1) * @limits.max_pieces < result.pieces.size
  }

  // No length, however wild, makes a plan that fills the host's memory.
  claim if succeeds {
    result.pieces.size <= (1 << 25) + @pieces_per_buffer() * buffers.size
  }

  // Each part is split by itself, and the parts are as long as they can be.
  claim if succeeds { result.pieces.size == pieces_needed(@limits, buffers) }

  claim if succeeds { result.covers(addresses_of(buffers), direction) }
  claim if succeeds { result.start == 0 and result.size == total_size(buffers) }

  // A byte is staged only if no legal plan could leave it in place.
  claim if succeeds {
    copies_only_what_it_must(@limits, addresses_of(buffers), addresses_of(result.pieces))
  }

  // A legal list needs no copying, however busy the planner is, and doesn't get longer.
  claim if @is_well_formed(buffers)
      and every buffer in buffers { buffer.size == 0 or @limits.allows(buffer) } {
    succeeds
      and result.copies_before.is_empty()
      and result.copies_after.is_empty()
      and result.staging.size == 0
      and result.pieces.size <= buffers.size
  }

  // A request is refused only for a reason that's true of it, and one that's malformed or too long
  // always is.
  claim if fails refusal { @is_reason(refusal, buffers) } else { @is_well_formed(buffers) }
  claim if succeeds { not @is_too_long(buffers) }
  claim if succeeds { (old self).has_room_for(room_needed(@limits, buffers)) }

  // A plan holds the lowest space that has room, and no more than it needs.
  claim if succeeds {
    (old self).is_lowest_space(result.staging, room_needed(@limits, buffers))
  }

  total = @check(buffers)
  layout = lay_out(@limits, @usable, buffers) catch NoRoom {} { fail :bounce_buffer_too_small }
  if too_long.is_too_long(@limits, buffers, total) { fail :request_too_long }
  proof pieces_are_few(@limits, buffers, layout.parts, too_long.max_units)
  @place(layout, buffers, total, direction)
}

// Gives a plan's staging space back. Call it once the device has finished and the last copies have
// been made, or to abandon a plan that was never started. It panics if the plan is another
// planner's.
pub fn Planner.release(edit self, take plan: Plan) {
  claim (old plan).planner_id == @id and @has_setup_of(old self)
  claim every address: u64 {
    @is_free(address) == ((old self).is_free(address) or (old plan).holds(address))
  }

  Plan { staging: held, planner_id, .. } = take plan
  if planner_id != @id { panic("this plan came from another planner") }
  if held.size == 0 { return }
  start = Int(held.address - @usable.address)
  @staging.release(Space { start, end: start + held.size })
}

// Refuses a malformed request, and returns the total size of any other.
fn Planner.check(self, buffers: [Span]) -> Size fails Refusal {
  claim if fails refusal { @is_reason(refusal, buffers) } else { @is_well_formed(buffers) }
  claim if succeeds { result == total_size(buffers) }

  var total: Size = 0
  for index, buffer in buffers {
    if buffer.wraps() { fail :buffer_wraps(index) }

    // Staging other bytes there would overwrite it.
    if buffer.overlaps(@bounce_buffer) { fail :buffer_in_bounce_buffer(index) }
    total = Size.of(total + buffer.size) else fail :total_too_large
  }

  if (total & (@limits.size_alignment - 1)) != 0 { fail :total_not_aligned }
  total
}
