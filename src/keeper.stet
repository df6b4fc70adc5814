// Brings one zone's published copy up to date with its source, and says what happened.
import io
import time
import ./checks { Sound }
import ./ledgers { NoHigherSerial }
import ./published { Published, Untrusted }
import ./reports
import ./sources { LastSeen, Unsettled }
import ./zone_file { Broken }

pub data Keeper { sources: Path, published: Published, lag: Duration }

pub type Outcome =
  | current  // The copy means what the source does.
  | no_source
  | refused    // The source needs another edit.
  | unsettled  // The source is still being written.
  | failed     // Something else is wrong, and it's worth trying again.

pub fn Keeper.source_file(self, zone: Str) -> Path { "{@sources}/{sources.file_name(zone)}" }

// Returns the zones that have a source or have been published, in order.
pub fn Keeper.zones(self) -> List<Text> {
  var zones = Set.of(@published.zones())
  for name in io.list_names(@sources) {
    if sources.zone_of(name) is some(zone) { zones.add(zone) }
  }

  zones.into_list().sorted()
}

pub fn Keeper.refresh(self, zone: Str, seen: LastSeen? = none) -> Outcome {
  (source, outcome) = @load(zone, seen)
  if outcome is :unsettled { return outcome }

  @publish(zone, source) catch failure {
    io.print_error("{zone}: failed: {failure}")
    return :failed
  }

  outcome
}

// Returns the source if it's sound. Otherwise it says why not.
fn Keeper.load(self, zone: Str, seen: LastSeen?) -> (Sound?, Outcome) {
  file = sources.file_name(zone)
  sound = sources.load(@source_file(zone), zone, seen) catch failure {
    match failure {
      Unsettled(_) => return (none, :unsettled)
      io.Error { reason: :missing, .. } => return (none, :no_source)
      io.Error(e) => {
        io.print_error("{file}: {e.reason}")
        return (none, :failed)
      }
      Broken(broken) => {
        io.print_error(reports.problems(file, broken))
        return (none, :refused)
      }
    }
  }

  (sound, :current)
}

fn Keeper.publish(self, zone: Str, source: Sound?) {
  in_service = @published.in_service(zone)
  saved = @published.ledger(zone)
  if saved is none and in_service is not none { io.print_error(reports.lost_ledger(zone)) }

  next = ledgers.plan(saved, in_service, source, time.date(Clock.now()))
  if take next is some(planned) {
    var ledger = planned
    @published.install(zone, edit ledger, @lag)
    Console.print(reports.published(zone, in_service, ledger))
    if not ledger.lingering.is_empty() { Console.print(reports.expiry(zone, ledger, Clock.now())) }
  } else if in_service is some(served) {
    Console.print(reports.kept(zone, served, has_sound_source: source is not none))
  }
}

// Says so if the zone's last old answer has expired, and then forgets them, so that it's said once.
// Returns when to ask again, if there's anything left to wait for.
pub fn Keeper.announce_expiry(self, zone: Str) -> Moment? {
  var ledger = try @published.ledger(zone)
  if ledger.lingering.is_empty() { return none }

  now = Clock.now()
  if ledger.expiry(now) is :at(last) { return last }
  if not @published.is_in_step(zone, ledger) {
    Console.print(reports.out_of_step(zone))
    return none
  }

  Console.print(reports.expiry(zone, ledger, now))
  ledger.forget_expired(now)
  @published.save_ledger(zone, ledger)
  none
}
