// How the units that records need compare with those that their events do.
part of journey

proof fn same_fit(records: [Record], quantity: Int) {
  claim if not has_dates(records) {
    fits(at_their_times(records), quantity) == could_fit(records, quantity)
  }
}

proof fn real_times_need_more(records: [Record], real: [List<Event>], first: Int, second: Int) {
  require real.size == records.size, every i, record in records { record.could_be(real[i]) }
  decreases records.size
  claim surely_needed(records, first, second)
    <= units_needed(real.flat_map(parts => parts), first, second)

  last = records.size - 1
  if last < 0 { return }
  real_times_need_more(records[..last], real[..last], first, second)
}

// No kind of record can have more units than the shipment, so no sum of them overflows.
proof fn few_units_fit(records: [Record], quantity: Int) {
  require could_fit(records, quantity)
  claim total(records) <= 3 * quantity

  few_units_by_kind(records)
}

proof fn few_units_by_kind(records: [Record]) {
  decreases records.size
  claim total(records)
    <= surely_needed(records, -far_off, -far_off)
      + surely_needed(records, -far_off, far_off)
      + surely_needed(records, far_off, far_off)

  if records.size > 0 { few_units_by_kind(records[..records.size - 1]) }
}
