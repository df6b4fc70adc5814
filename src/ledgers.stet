// What the keeper remembers about one zone, and the decision of what to publish.
import json { Json }
import time { Date }
import ./checks { Sound }
import ./serials
import ./zones { Version }

// A ledger is saved before its version is put in service, so no serial is ever given out twice.
pub type Ledger {
  pub readonly version: Version,
  pub readonly is_installed: Bool = false,  // whether the copy is known to have been written
}

pub Ledger is Json { is_saved = true }

// The published copy's serial was set back so far that the next one would wrap around below it.
pub data NoHigherSerial { in_service: u32, last: u32 }

// A secondary that holds `held` ends up with `offered`.
spec fn is_fetched(offered: Version, held: Version) -> Bool {
  offered == held or serials.is_after(offered.serial, held.serial)
}

spec fn is_stale(in_service: Version?, ledger: Ledger) -> Bool {
  in_service is some(served) and serials.is_after(ledger.version.serial, served.serial)
}

// Returns the ledger whose version has to be put in service, or none if there's nothing to write.
//
// `in_service` is what the published copy holds now. `source` is none if the engineer's file is
// broken or missing.
pub fn plan(saved: Ledger?, in_service: Version?, source: Sound?, today: Date) -> Ledger? {
  // After a sound save, what's in service means what the engineer's file does.
  claim if succeeds and source is some(sound) {
    if result is some(next) {
      next.version.zone == sound.version.zone
    } else {
      in_service is some(served) and served.zone == sound.version.zone
    }
  }

  // A save that means what was last published keeps its serial.
  claim if saved is some(was) and in_service is some(served) and served == was.version {
    if source is some(sound) and sound.version.zone == served.zone {
      succeeds
        and if result is some(next) {
          not was.is_installed and next.version.serial == served.serial
        }
    }
  }

  // A secondary that has the published copy never misses a change to it.
  claim if succeeds and result is some(next) and in_service is some(served) {
    is_fetched(next.version, served)
  }

  // Nor does one that has the last version that was numbered, though the copy is lost or stale.
  claim if succeeds and result is some(next) and saved is some(was) {
    if in_service is none or is_stale(in_service, was) { is_fetched(next.version, was.version) }
  }

  // A broken file changes nothing that's in service.
  claim if succeeds and result is some(next) and source is none {
    in_service is some(served) and next.version == served
  }

  claim if fails { saved is some(was) and is_stale(in_service, was) }

  sound = source else {
    // If a run stopped just after it wrote the copy, the ledger still has to be brought up to date.
    ledger = try saved
    return if not ledger.is_installed and in_service == ledger.version { ledger } else { none }
  }

  // With no ledger, the count goes on from the copy, or else from the engineer's own serial.
  var ledger = saved else Ledger { version: in_service else sound.version }

  // Servers may know the engineer's serial with other records, so it's never published as it is.
  var needs_serial = saved is none and in_service is none
  if in_service is some(served) and ledger.is_overridden_by(served) {
    ledger.move_to(served)
    needs_serial = true
  }

  if needs_serial or ledger.version.zone != sound.version.zone {
    serial = serials.next(ledger.version.serial, today)
    if in_service is some(served) and not serials.is_after(serial, served.serial) {
      fail NoHigherSerial { in_service: served.serial, last: ledger.version.serial }
    }

    ledger.move_to(Version { serial, zone: sound.version.zone })
  } else if in_service != ledger.version {
    ledger.is_installed = false
  }

  if ledger.is_installed { none } else { ledger }
}

// Returns true if someone has edited the published copy, and servers may have taken it up.
fn Ledger.is_overridden_by(self, served: Version) -> Bool {
  served != @version and not serials.is_after(@version.serial, served.serial)
}

fn Ledger.move_to(edit self, take version: Version) {
  @version = version
  @is_installed = false
}

// Records that the copy has been written.
pub fn Ledger.confirm(edit self) { @is_installed = true }
