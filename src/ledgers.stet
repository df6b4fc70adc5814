// What the keeper remembers about one zone, and the decision of what to publish.
part proofs/serial_history

import json { Json }
import time { Date }
import ./checks { Sound }
import ./old_answers { OldAnswer }
import ./serials
import ./zones { Version }

// A ledger is saved before its version is put in service, so no serial is ever given out twice.
pub type Ledger {
  pub readonly version: Version,
  pub readonly is_installed: Bool = false,  // whether the copy is known to have been written
  // What the version supersedes. Until it's installed, and reloaded if that's called for, servers
  // may still be giving these out.
  pub readonly pending: List<OldAnswer> = [],
  pub readonly lingering: List<Lingering> = [],
  pub readonly reload: Reload = :not_needed,
  // The largest lag of the publications that servers have yet to follow. A later run may finish
  // them.
  pub readonly lag: time.Seconds = 0s,
}
  claim not @is_installed or @reload is :due or (@reload is :not_needed and @pending.is_empty())

// Whether the name server still has to be told. It's on record before the copy is, so that no crash
// can lose it.
pub type Reload =
  | not_needed
  | awaits_copy  // It's due once the ledger's version is in place.
  | due

pub data Lingering { answer: OldAnswer, expires: Moment }

pub Ledger is Json { is_saved = true }

// The published copy's serial was moved so far that no serial is above both it and the ledger's.
pub data NoHigherSerial { in_service: u32, last: u32 }

pub NoHigherSerial is Shown {
  fn text(self) -> Text {
    "no serial is above both the copy's {@in_service} and the ledger's {@last}, "
      + "so remove whichever of the two your servers no longer have"
  }
}

// A secondary that holds `held` ends up with `offered`.
spec fn is_fetched(offered: Version, held: Version) -> Bool {
  offered == held or serials.is_after(offered.serial, held.serial)
}

spec fn shares_no_serial(one: Version, other: Version) -> Bool {
  one.serial != other.serial or one.zone == other.zone
}

// `serial` is a larger number than `held` has, and a secondary with that would fetch the next one.
spec fn can_count_on_from(serial: u32, held: Version?) -> Bool {
  if held is some(version) {
    serial > version.serial and serials.is_after(serial +% 1, version.serial)
  }
}

spec fn accounts_for(ledger: Ledger, earlier: Version) -> Bool {
  old_answers.covers(ledger.pending, earlier.zone, ledger.version.zone)
}

spec fn outdates(ledger: Ledger, earlier: Version, answer: OldAnswer) -> Bool {
  old_answers.is_outdated(answer, earlier.zone, ledger.version.zone)
}

spec fn stands_for_lost(answer: OldAnswer, found: Version) -> Bool {
  answer.content is :forgotten and found.zone.is_longest_ttl(answer.ttl)
}

// Returns the ledger whose version has to be put in service, or none if there's nothing to write.
//
// `in_service` is what the published copy holds now. `source` is none if the engineer's file is
// broken or missing. `reloads` says whether a new copy calls for a reload, and `lag` how long
// servers take to follow it.
pub fn plan(
  saved: Ledger?,
  in_service: Version?,
  source: Sound?,
  today: Date,
  reloads: Bool = false,
  lag: Duration = 0s,
) -> Ledger? {
  // After a sound save, what's in service means what the engineer's file does.
  claim if succeeds and source is some(sound) {
    if result is some(next) {
      next.version.zone == sound.version.zone
    } else {
      in_service is some(served) and served.zone == sound.version.zone
    }
  }

  // A save that means what was last published keeps its serial.
  claim if saved is some(was) and in_service is some(served) and served == was.version {
    if source is some(sound) and sound.version.zone == served.zone {
      succeeds
        and if result is some(next) {
          not was.is_installed and next.version.serial == served.serial
        }
    }
  }

  // A secondary that has the published copy never misses a change to it.
  claim if succeeds and result is some(next) and in_service is some(served) {
    is_fetched(next.version, served)
  }

  // Nor does one that has the last version that was numbered, whatever became of the copy.
  claim if succeeds and result is some(next) and saved is some(was) {
    is_fetched(next.version, was.version)
  }

  // No serial stands for two different sets of records.
  claim if succeeds and result is some(next) {
    (if saved is some(was) { shares_no_serial(next.version, was.version) })
      and (if in_service is some(served) { shares_no_serial(next.version, served) })
  }

  // The first copy is above the engineer's serial, which servers may have with other records.
  claim if saved is none and in_service is none and source is some(sound) {
    succeeds
      and result is some(next)
      and serials.is_after(next.version.serial, sound.version.serial)
  }

  // A later serial is above the engineer's too, if it can be. After a restore, servers may have it.
  // Otherwise the engineer's has no say.
  claim if succeeds
      and result is some(next)
      and source is some(sound)
      and (saved?.version else in_service) is some(last)
      and next.version.serial != last.serial {
    if can_count_on_from(sound.version.serial, last)
        and can_count_on_from(sound.version.serial, in_service) {
      serials.is_after(next.version.serial, sound.version.serial)
    } else {
      next.version.serial
        == serials.next_after_both(last.serial, in_service?.serial else last.serial, today)
    }
  }

  // It never makes a new one due, even if the ledger is gone, or the copy is gone or stale.
  claim if source is some(sound)
      and (saved?.version else in_service) is some(last)
      and last.zone == sound.version.zone
      and (if in_service is some(served) { is_fetched(last, served) }) {
    succeeds and if result is some(next) { next.version.serial == last.serial }
  }

  // A broken file changes nothing that's in service.
  claim if succeeds and result is some(next) and source is none {
    in_service is some(served) and next.version == served
  }

  // Each record that leaves service is noted, and nothing that was noted earlier is lost.
  claim if succeeds and result is some(next) and saved is some(was) {
    next.lingering == was.lingering and every answer in was.pending { next.pending.has(answer) }
  }

  claim if succeeds and result is some(next) and in_service is some(served) {
    accounts_for(next, served)
  }

  // That goes for the ledger's own last version too, whatever became of the copy.
  claim if succeeds and result is some(next) and saved is some(was) {
    accounts_for(next, was.version)
  }

  // Without a ledger nobody knows what caches hold, so the all-clear waits for every TTL in the
  // copy.
  claim if saved is none and in_service is some(served) and source is not none {
    succeeds
      and result is some(next)
      and any answer in next.pending { stands_for_lost(answer, served) }
  }

  // Nothing else is noted but what the new version outdates in the copy or the ledger.
  claim if succeeds and result is some(next) {
    every answer in next.pending {
      (saved is some(was) and (was.pending.has(answer) or outdates(next, was.version, answer)))
        or (in_service is some(served) and outdates(next, served, answer))
        or (saved is none and in_service is some(found) and stands_for_lost(answer, found))
    }
  }

  claim if succeeds and result is some(next) and saved is none { next.lingering.is_empty() }

  // If there's nothing to write after a sound save, the ledger and the copy already agree.
  claim if succeeds and result is none and source is not none {
    saved is some(was) and was.is_installed and in_service == was.version
  }

  // A new copy is marked for a reload if that's asked for, or one is still owed, and not otherwise.
  claim if succeeds and result is some(next) {
    (next.reload is not :not_needed)
      == (reloads or (saved is some(was) and was.reload is not :not_needed))
  }

  // The copy that's in place stays due for one, even if the new one never gets there.
  claim if succeeds and result is some(next) and saved is some(was) {
    if was.is_reload_due(in_service) { next.reload is :due }
  }

  // The lag is on record with the version, and doesn't lower one that an earlier run left waiting.
  claim if succeeds and result is some(next) { next.lag == max(lag, saved?.lag else 0s) }

  // A save is refused only if no serial at all would do.
  claim if fails {
    saved is some(was)
      and in_service is some(served)
      and serials.are_too_far_apart(was.version.serial, served.serial)
  }

  sound = source else {
    // If a run stopped just after it wrote the copy, the ledger still has to be brought up to date.
    var ledger = try saved
    if ledger.is_installed or in_service != ledger.version { return none }
    ledger.reload = next_reload(saved, in_service, reloads)
    ledger.lag = max(ledger.lag, lag)
    return ledger
  }

  // With no ledger, the count goes on from the copy, or else from the engineer's own serial.
  var ledger = saved else match in_service {
    some(found) => Ledger { version: found, pending: [old_answers.forgotten(found.zone)] }
    none => Ledger { version: sound.version }
  }

  last = ledger.version.serial
  served_serial = in_service?.serial else last
  is_out_of_step = in_service is some(served) and served != ledger.version

  // Servers may know the engineer's serial with other records, so it's never published as it is.
  is_first = saved is none and in_service is none

  // Unless such a copy's serial is lower, someone has edited it, and servers may have taken it up.
  is_edited = is_out_of_step and not serials.is_after(last, served_serial)

  if is_first or is_edited or ledger.version.zone != sound.version.zone {
    serial = serials.next_after_all(sound.version.serial, last, served_serial, today)
      else fail NoHigherSerial { in_service: served_serial, last }
    ledger.move_to(Version { serial, zone: sound.version.zone })
  }

  // The copy is compared only with the new version, so what's being put back isn't noted.
  match in_service {
    none => ledger.is_installed = false
    some(served) => if is_out_of_step { ledger.supersede(served) }
  }

  if ledger.is_installed { return none }
  ledger.reload = next_reload(saved, in_service, reloads)
  ledger.lag = max(ledger.lag, lag)
  ledger
}

fn next_reload(saved: Ledger?, in_service: Version?, reloads: Bool) -> Reload {
  if saved is some(was) and was.reload is not :not_needed {
    return if was.is_reload_due(in_service) { :due } else { :awaits_copy }
  }

  if reloads { :awaits_copy } else { :not_needed }
}

// Returns true if a copy has been put in place, and its reload hasn't succeeded.
pub fn Ledger.is_reload_due(self, in_service: Version?) -> Bool {
  // A marked version is never in place without being due, wherever its publication stopped.
  claim if in_service == @version { result == (@reload is not :not_needed) }

  match @reload {
    :not_needed => false
    :awaits_copy => in_service == @version
    :due => true
  }
}

fn Ledger.move_to(edit self, take version: Version) {
  earlier = replace(edit @version, version)
  @supersede(earlier)
}

// A publication that keeps failing comes here at each try, so what's pending isn't added again.
fn Ledger.supersede(edit self, earlier: Version) {
  claim not @is_installed and identical(@version, old @version) and @lingering == old @lingering
  claim @lag == old @lag
  claim every answer in old @pending { @pending.has(answer) }
  claim accounts_for(self, earlier)
  claim every answer in @pending {
    (old @pending).has(answer) or outdates(self, earlier, answer)
  }

  @is_installed = false
  known = Set.of(@pending)
  @pending.append(
    old_answers.superseded(earlier, @version.zone).filter(answer => not known.has(answer))
  )
}

pub spec fn is_confirmed(ledger: Ledger, planned: Ledger, now: Moment) -> Bool {
  if planned.reload is :not_needed {
    is_followed(ledger, planned, now, planned.lag)
  } else {
    // No answer starts to expire while the server may still be giving it out.
    ledger.is_installed
      and ledger.reload is :due
      and identical(ledger.version, planned.version)
      and ledger.pending == planned.pending
      and ledger.lag == planned.lag
      and (every entry in planned.lingering { entry.expires <= now or ledger.lingering.has(entry) })
      and every entry in ledger.lingering { planned.lingering.has(entry) }
  }
}

// Servers have the planned version within `lag` of `now`.
pub spec fn is_followed(ledger: Ledger, planned: Ledger, now: Moment, lag: Duration) -> Bool {
  ledger.is_installed
    and ledger.reload is :not_needed
    and ledger.lag == 0s
    and identical(ledger.version, planned.version)
    // Each old answer lasts for the lifetime that it was given out with.
    and (every answer in planned.pending {
      ledger.lingering.has(Lingering {
        answer,
        expires: now + lag + Duration.from_seconds(answer.ttl),
      })
    })
    // A later publication never cuts short what an earlier one left in caches.
    and (every entry in planned.lingering { entry.expires <= now or ledger.lingering.has(entry) })
    // Nothing else lingers, and nothing for longer.
    and every entry in ledger.lingering {
      planned.lingering.has(entry)
        or (planned.pending.has(entry.answer)
          and entry.expires == now + lag + Duration.from_seconds(entry.answer.ttl))
    }
}

// Records that the copy was in place by `now`. Servers follow it within the ledger's lag, unless it
// has to be reloaded first.
pub fn Ledger.confirm(edit self, now: Moment) {
  claim is_confirmed(self, old self, now)

  if @reload is :not_needed { return @start_lifetimes(now) }

  @forget_expired(now)
  @reload = :due
  @is_installed = true
}

// Records that the publication is complete at `now`: its copy is in place, and is owed no reload.
fn Ledger.start_lifetimes(edit self, now: Moment) {
  claim is_followed(self, old self, now, old @lag)

  @forget_expired(now)
  @lingering.append(@pending.map(answer => {
    Lingering { answer, expires: now + @lag + Duration.from_seconds(answer.ttl) }
  }))

  @pending.clear()
  @lag = 0s
  @reload = :not_needed
  @is_installed = true
}

// Records that the server had loaded the copy by `now`. `is_own` says whether that copy has the
// ledger's version, and `lag` is that of the run which reloaded it.
pub fn Ledger.note_reload(edit self, is_own: Bool, now: Moment, lag: Duration) {
  claim is_reloaded(self, old self, is_own, now, lag)

  if not is_own {
    // The ledger's version has yet to be put in place, and will need a reload of its own.
    @is_installed = false
    @reload = :awaits_copy
    return
  }

  // If the publication was cut short, the lifetimes start when it's finished.
  @lag = max(@lag, lag)
  if @is_installed { @start_lifetimes(now) } else { @reload = :not_needed }
}

pub spec fn is_reloaded(
  ledger: Ledger,
  was: Ledger,
  is_own: Bool,
  now: Moment,
  lag: Duration,
) -> Bool {
  if is_own and was.is_installed {
    is_followed(ledger, was, now, max(was.lag, lag))
  } else {
    // The publication still has to be finished, and loading another copy settles nothing for it.
    not ledger.is_installed
      and ledger.reload == (if is_own { :not_needed } else { :awaits_copy })
      and identical(ledger.version, was.version)
      and ledger.pending == was.pending
      and ledger.lag == (if is_own { max(was.lag, lag) } else { was.lag })
      and ledger.lingering == was.lingering
  }
}

pub fn Ledger.forget_expired(edit self, now: Moment) {
  claim every entry in old @lingering { @lingering.has(entry) == (entry.expires > now) }
  claim every entry in @lingering { (old @lingering).has(entry) }
  claim identical(self, Ledger { ..old self, lingering: @lingering })

  @lingering.retain(entry => entry.expires > now)
}

// When the last of the old answers expires.
pub type Expiry = unknown | awaits_reload | at(Moment) | passed

pub fn Ledger.expiry(self, now: Moment) -> Expiry {
  // The all-clear is never given while an answer is pending or lingering, and never held back.
  claim (result is :passed)
    == (@is_installed
      and @pending.is_empty()
      and every entry in @lingering { entry.expires <= now })
  claim (result is :awaits_reload) == (@is_installed and not @pending.is_empty())
  claim if result is :awaits_reload { @reload is :due }
  claim (result is :unknown) == not @is_installed
  claim if result is :at(last) {
    @lingering.all(entry => entry.expires <= last)
      and @lingering.any(entry => entry.expires == last)
  }

  if not @is_installed { return :unknown }
  if not @pending.is_empty() { return :awaits_reload }

  var last = now
  for entry in @lingering { last = max(last, entry.expires) }
  if last > now { :at(last) } else { :passed }
}
