// The event loop. It waits for saves, lets each one settle, and hands it to the keeper.
import file_watch
import io
import system
import tasks
import unix
import ./keeper { Keeper }
import ./output
import ./reports
import ./snapshots { LastSeen }
import ./sources

// inotify misses edits that come over NFS or through a link, so the files are also looked at.
const sweep_interval = 10s

// How long to wait after a failure that needs no edit to mend, such as a full disk.
const retry_interval = 30s

// What's known about one zone's source.
type Source {
  stat: io.Stat? = none,
  due: MonotonicTime? = none,  // when to read it, unless it changes again first
  is_wait_reported: Bool = false,
}

type Watcher {
  keeper: Keeper,
  settle: Duration,
  next_sweep: MonotonicTime,
  sources: Map<Text, Source> = Map(),
  unclosed: Map<Text, io.Stat> = Map(),  // by name, the files with a write and no close reported
  expiries: Map<Text, Moment> = Map(),   // when to see whether a zone's answers have expired
}

// Publishes each save once it has been left alone for `settle`, until the task is canceled.
pub fn run(zone_keeper: Keeper, settle: Duration) {
  locked = zone_keeper.published.stat()

  // The watch begins before the first sweep, so that no save falls between the two.
  var watch = file_watch.watch_tree_filtered(zone_keeper.sources, [], is_subfolder)
  var watcher = Watcher { keeper: zone_keeper, settle, next_sweep: Clock.monotonic() }
  while not tasks.is_canceled() {
    zone_keeper.published.fail_if_replaced(locked)
    if Clock.monotonic() >= watcher.next_sweep { watcher.sweep() }
    watcher.refresh_settled()
    watcher.announce_expiries()

    changes = tasks.limit_waits(watcher.time_to_wait(), () => watch.next_skipping(is_subfolder))
    for change in changes else [] { watcher.handle(change) }
  }
}

fn is_subfolder(_path: [u8], is_folder: Bool) -> Bool { is_folder }

// This is never zero, so that events are read even while there's always work to do.
fn Watcher.time_to_wait(self) -> Duration {
  var next = @next_sweep
  for _, source in @sources {
    if source.due is some(due) { next = min(next, due) }
  }

  // These go by the date. If the clock is set, the next sweep's round notices.
  var wait = next - Clock.monotonic()
  if @expiries.values().min() is some(expiry) { wait = min(wait, expiry - Clock.now()) }
  max(wait, 1ms)
}

fn Watcher.handle(edit self, change: unix.Change) {
  if change.kind is :watch_ended { fail io.error(@keeper.sources, :missing) }
  if change.kind is :events_lost {
    // The sweep then takes every file for a new one.
    @sources.clear()
    @unclosed.clear()
    return @sweep()
  }

  name = system.decode_file_name(change.name)
  if sources.zone_of(name) is some(zone) { @touch(zone) }

  // A write is reported under the file's own name, though any zone's source may be a link to it.
  if change.kind is :written and @stat(name) is some(stat) {
    @unclosed[name] = stat
  } else if change.kind is not :metadata_changed {
    _ = @unclosed.swap_remove(name)
  }
}

fn Watcher.last_seen(self, source: Source) -> LastSeen {
  is_unclosed = source.stat is some(stat) and @unclosed.any((_, file) => file.is_same_file(stat))
  LastSeen { stat: source.stat, is_unclosed }
}

fn Watcher.sweep(edit self) {
  @next_sweep = Clock.monotonic() + sweep_interval
  zones = @keeper.zones() catch e {
    if not tasks.is_canceled() { output.print_error(reports.folder_error(e)) }
    return
  }

  for zone in zones {
    is_unchanged =
      @sources.get(zone) is some(source) and source.stat == @stat(sources.file_name(zone))
    if not is_unchanged { @touch(zone) }
  }
}

// If the file can't be looked at, the keeper says why when it tries to read it.
fn Watcher.stat(self, name: Str) -> io.Stat? {
  io.stat("{@keeper.sources}/{name}") catch _ { none }
}

// Starts the zone's settling time again.
fn Watcher.touch(edit self, zone: Str) {
  stat = @stat(sources.file_name(zone))
  edit source = @sources.get_or_insert(zone, Source {})
  source.stat = stat
  source.due = Clock.monotonic() + @settle
}

fn Watcher.refresh_settled(edit self) {
  now = Clock.monotonic()
  for zone, source in @sources.filter((_, each) => each.due is some(due) and due <= now) {
    if not tasks.yield_now() { return }

    // A signal lets the publication that's under way finish.
    seen = @last_seen(source)
    outcome = tasks.uncanceled(forever, () => @keeper.refresh(zone, seen))
    @sources[zone].is_wait_reported = outcome is :unsettled(_)
    if outcome is not :unsettled(_) { @expiries[zone] = Clock.now() }
    match outcome {
      :current | :no_source | :refused => @sources[zone].due = none
      :failed => @sources[zone].due = Clock.monotonic() + retry_interval
      :unsettled(which) => {
        if not source.is_wait_reported {
          output.print_error(reports.unsettled(sources.file_name(zone), which))
        }

        @touch(zone)
      }
    }
  }
}

fn Watcher.announce_expiries(edit self) {
  now = Clock.now()
  for zone, _ in @expiries.filter((_, expiry) => expiry <= now) {
    if not tasks.yield_now() { return }

    next: Moment? = tasks.uncanceled(forever, () => @keeper.announce_expiry(zone)) catch failure {
      reason = match failure {
        io.Error(e) => reports.file_error(e)
        else => "{failure}"
      }

      output.print_error("{zone}: can't keep track of old answers: {reason}")
      now + retry_interval
    }

    if next is some(expiry) { @expiries[zone] = expiry } else { @expiries.swap_remove(zone) }
  }
}
