// All the kegs, each with its history.
import ./trips { History, KegId, Record }

pub data Keg {
  serial: Text,
  history: History,
  is_only_reported: Bool = false,  // The brewery has never scanned it.
}

// The kegs are in the order of their serials.
pub type Fleet { pub readonly kegs: List<Keg> }
  claim every at, keg in @kegs {
    every trip in keg.history.trips { Int(trip.keg) == at }
  }

// Frees each keg's records once it has their history.
pub fn Fleet.new(take by_serial: Map<Text, List<Record>>) -> Fleet {
  var in_order = by_serial.into_list()
  in_order.sort_by(((serial, _)) => serial[..])

  var kegs = List<Keg>()
  kegs.reserve(in_order.size)
  for (serial, records) in take in_order {
    kegs.push(Keg {
      serial,
      history: trips.reconstruct(KegId(u32(kegs.size)), records),
      is_only_reported: records.all(record => record.is_report()),
    })
  }

  Fleet { kegs }
}

pub fn Fleet.serial(self, id: KegId) -> Str {
  // A trip is only ever listed under its own keg's serial.
  claim every keg in @kegs {
    every trip in keg.history.trips {
      if trip.keg == id { result == keg.serial }
    }
  }

  @kegs[Int(id)].serial
}
