// Why a lookup's arithmetic is exact, for fields that have passed stances' check.
part of lookup

pub proof fn a_move_is_numbered_exactly(
  fields: Fields,
  group: rows.Lane,
  shape_count: u32,
  shape: u32,
  slot: u32,
  direction: u32,
) {
  require fields.has_room(group, shape_count), shape < shape_count
  require 4 * slot + direction < fields.moves_each[group]
  claim move_number(fields.first_move[group], shape, fields.moves_each[group], slot, direction)
    == fields.first_move[group] + shape * fields.moves_each[group] + 4 * slot + direction
}

pub proof fn a_stance_fits_its_field(
  fields: Fields,
  group: rows.Lane,
  shape_count: u32,
  shape: u32,
  order: u32,
) {
  require fields.has_room(group, shape_count),
    not fields.is_split,
    shape < shape_count,
    order < fields.order_count[group]
  claim entry_number(shape, fields.order_count[group], order)
    == shape * fields.order_count[group] + order
  claim {
    field = field_for(shape, fields.shape_shift[group], order)
    field <= fields.stances.mask[group]
      and field % 4 == 0
      and field >> fields.shape_shift[group] == shape
      and (field >> 2) & fields.order_mask[group] == order
  }

  field_holds(shape, fields.shape_shift[group], order)
}

pub proof fn a_split_stance_fits_its_fields(
  fields: Fields,
  group: rows.Lane,
  shape_count: u32,
  shape: u32,
  order: u32,
) {
  require fields.has_room(group, shape_count),
    fields.is_split,
    shape < shape_count,
    order < fields.order_count[group]
  claim {
    (first, order_count) = (fields.first_word[group], fields.order_count[group])
    (entry, in_run) = (shape * order_count + order, number_in_run(shape, order_count, order))
    start_of_run(first, shape, order_count) +% (in_run >> 3) == first + entry / 8
      and in_run % 8 == entry % 8
  }

  claim shape <= fields.shapes.mask[group]
  claim {
    field = field_for(0, fields.shape_shift[group], order)
    field <= fields.stances.mask[group]
      and field % 4 == 0
      and (field >> 2) & fields.order_mask[group] == order
  }
}

proof fn field_holds(shape: u32, shift: u32, order: u32) {
  require 2 <= shift < 32, (shape + 1) << shift <= 1 << 32, order < 1 << (shift - 2)
  claim {
    field = field_for(shape, shift, order)
    field < (shape + 1) << shift
      and field % 4 == 0
      and field >> shift == shape
      and (field >> 2) & ((u32(1) << (shift - 2)) - 1) == order
  }
}

// The group's field gets the new stance, and its moves modulo 4 change by the step. No bit outside
// that field changes.
pub proof fn a_flip_changes_one_field(
  fields: Fields,
  group: rows.Lane,
  shape_count: u32,
  column: u32,
  stance: u32,
  step: u32,
) {
  require fields.has_room(group, shape_count),
    stance <= fields.stances.mask[group],
    stance % 4 == 0,
    is_change(step)
  claim {
    (shift, mask) = (fields.stances.shift[group], fields.stances.mask[group])
    field = (column >> shift) & mask
    flipped = column ^ flip_for(field, stance, step, shift)
    (flipped >> shift) & mask == stance + (field + 4 + amount(step)) % 4
      and flipped & ~(mask <<% shift) == column & ~(mask <<% shift)
  }

  (shift, mask) = (fields.stances.shift[group], fields.stances.mask[group])
  field = (column >> shift) & mask
  next = stance | ((field +% step) & 3)
  next_field(field, mask, stance, step)
  flip_in_place(column, shift, mask, next)
}

// The same goes for a shape that has its own field.
pub proof fn a_flip_changes_one_shape(spot: spots.Spot, column: u32, shape: u32) {
  require spot.is_whole(), shape <= spot.mask
  claim {
    (shift, mask) = (spot.shift, spot.mask)
    flipped = column ^ flip_between((column >> shift) & mask, shape, shift)
    (flipped >> shift) & mask == shape and flipped & ~(mask <<% shift) == column & ~(mask <<% shift)
  }

  flip_in_place(column, spot.shift, spot.mask, shape)
}

proof fn next_field(field: u32, mask: u32, stance: u32, step: u32) {
  require mask >= 3, mask & (mask +% 1) == 0, stance <= mask, stance % 4 == 0, is_change(step)
  claim stance | ((field +% step) & 3) == stance + (field + 4 + amount(step)) % 4
  claim (stance | ((field +% step) & 3)) & ~mask == 0
}

proof fn flip_in_place(column: u32, shift: u32, mask: u32, next: u32) {
  require shift < 32, (mask <<% shift) >> shift == mask, next & ~mask == 0
  claim {
    flipped = column ^ ((next ^ ((column >> shift) & mask)) <<% shift)
    (flipped >> shift) & mask == next and flipped & ~(mask <<% shift) == column & ~(mask <<% shift)
  } by {
    cases shift
  }
}
