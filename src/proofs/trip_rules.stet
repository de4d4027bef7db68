// More rules that every keg's trips obey, beside the claims on `reconstruct`. Most are worded
// without the timeline, so that they'd catch a mistake in its definitions too.
part of trips

// A day's trip starts later only after a repeat overnight.
pub proof fn no_shipment_is_left_without_a_trip(keg: KegId, records: [Record]) {
  claim every record in records { is_covered(record, records, reconstruct(keg, records).trips) }

  spec timeline = in_time_order(records)
  prove every day: Int {
    if is_shipped_again_overnight(timeline, day) { is_shipped_again_overnight(records, day) }
  }
}

// This holds even within a day.
pub proof fn a_keg_is_out_only_if_its_last_scan_is_the_shipment(keg: KegId, records: [Record]) {
  claim every trip in reconstruct(keg, records).trips {
    if trip.back is none {
      any latest in records {
        is_start_of(latest, trip) and every record in records {
          if is_scan(record) { record.instant() <= latest.instant() }
        }
      }
    }
  }
}

// No report is made up, or held against a trip that hadn't started or was already over.
pub proof fn a_trip_has_only_a_report_made_during_it(keg: KegId, records: [Record]) {
  claim every trip in reconstruct(keg, records).trips {
    if trip.reported is some(day) {
      trip.shipped <= day
        and (if trip.back is some(back) { day <= back.booked() })
        and any record in records { record.event is :reported_lost and record.day == day }
    }
  }
}

pub proof fn a_reported_keg_never_waits_for_a_later_report(keg: KegId, records: [Record]) {
  claim every trip in reconstruct(keg, records).trips {
    every record in records {
      if record.event is :reported_lost
          and record.day > trip.shipped
          and not trip.is_back_by(record.day) {
        trip.reported is some(day) and day <= record.day
      }
    }
  }
}

pub proof fn a_return_scan_gives_the_date_and_the_carrier(keg: KegId, records: [Record], at: Size) {
  spec timeline = in_time_order(records)
  spec next = next_scan(timeline, at)
  claim if next < timeline.size
      and timeline[at].event is :shipped(account)
      and timeline[next].event is :returned(via) {
    any trip in reconstruct(keg, records).trips {
      trip.account == account
        and trip.shipped == timeline[at].day
        and trip.back == Return.scanned(timeline[next].day, via)
        and trip.other_carrier() == if via == account { none } else { via }
    }
  }

  prove if at < timeline.size { range_list(0, timeline.size)[at] == at }
  prove if is_standing_shipment(timeline, at) {
    standing_shipments(timeline, timeline.size).has(at)
  }
}

spec fn is_covered(record: Record, records: [Record], trips: [Trip]) -> Bool {
  if record.event is :shipped(_) {
    any trip in trips { may_leave_on(trip.shipped, record, records) }
  }
}

spec fn may_leave_on(day: Int, shipment: Record, records: [Record]) -> Bool {
  day == shipment.day or (day > shipment.day and is_shipped_again_overnight(records, shipment.day))
}

spec fn is_shipped_again_overnight(records: [Record], day: Int) -> Bool {
  any late in records {
    late.event is :shipped(_) and late.day == day and any early in records {
      early.event is :shipped(_) and early.day > day and is_soon_after(late, early)
    }
  }
}
