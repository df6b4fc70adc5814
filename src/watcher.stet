// The event loop. It waits for saves, lets each one settle, and hands it to the keeper.
import file_details
import file_watch
import io
import system
import tasks
import unix
import ./keeper { Keeper, Outcome, ReloadResult }
import ./namesakes { Namesakes }
import ./output
import ./reports
import ./snapshots { LastSeen, Unsettled, ZoneSeen }
import ./sources
import ./stamps { FileId, Stamp }

// inotify misses edits that come over NFS or by a name outside the folder, so the files are also
// looked at.
const sweep_interval = 10s

// How long to wait after a failure that needs no edit to mend, such as a full disk.
const retry_interval = 30s

// A reload may hang, so saves get their turn once retries have taken this long.
const retry_turn = 1s

// What's known about one zone's source, and the files that it includes.
type Source {
  stamp: Stamp? = none,
  included: Map<Text, Stamp?> = Map(),
  due: MonotonicTime? = none,  // when to read it, unless one of them changes again first
  reported_wait: Unsettled? = none,  // the open file that it was last said to be waiting for
  clash: Text? = none,  // the file that it was refused for, which spells its zone another way
}

// One of a zone's files has been saved. That's its source, unless an included one is named.
type Save { zone: Text, included: Text? = none }

type Watcher {
  keeper: read Keeper,
  settle: Duration,
  next_sweep: MonotonicTime,
  sources: Map<Text, Source> = Map(),
  unclosed: Map<Text, Stamp> = Map(),  // by path, the files with a write and no close reported
  expiries: Map<Text, Moment> = Map(),  // when to see whether a zone's answers have expired
  reloads: Map<Text, MonotonicTime> = Map(),  // when to run a zone's reload, if it's owed one
}

// Publishes each save once it has been left alone for `settle`, until the task is canceled.
pub fn run(zone_keeper: Keeper, settle: Duration) {
  published_id = zone_keeper.published.folder_id()

  // If the published folder is below the sources, the keeper's own saves could flood the watch.
  follow(zone_keeper, settle, (path, is_folder) => {
    is_folder
      and published_id is some(id)
      and file_id(zone_keeper.sources, system.decode_file_name(path)) == id
  }) catch io.Error { reason: :too_many, .. } {
    output.print_error(reports.too_many_folders)
    follow(zone_keeper, settle, (_, is_folder) => is_folder)
  }
}

// Changes below a folder that `skips` chooses are left to the sweep.
fn follow(zone_keeper: Keeper, settle: Duration, skips: fn([u8], Bool) -> Bool) {
  // The watch begins before the first sweep, so that no save falls between the two.
  var watch = file_watch.watch_tree_filtered(zone_keeper.sources, [], skips)
  var watcher = Watcher { keeper: zone_keeper, settle, next_sweep: Clock.monotonic() }
  while not tasks.is_canceled() {
    zone_keeper.published.fail_if_known_gone()
    if Clock.monotonic() >= watcher.next_sweep { watcher.sweep() }
    watcher.refresh_settled()
    watcher.retry_reloads()
    watcher.announce_expiries()
    zone_keeper.published.fail_if_known_gone()

    changes = tasks.limit_waits(watcher.time_to_wait(), () => watch.next_skipping(skips))
    if changes is some(batch) { watcher.handle(batch) }
  }
}

// This is never zero, so that events are read even while there's always work to do.
fn Watcher.time_to_wait(self) -> Duration {
  var next = @next_sweep
  for _, source in @sources {
    if source.due is some(due) { next = min(next, due) }
  }

  for _, due in @reloads { next = min(next, due) }

  // These go by the date. If the clock is set, the next sweep's round notices.
  var wait = next - Clock.monotonic()
  if @expiries.values().min() is some(expiry) { wait = min(wait, expiry - Clock.now()) }
  max(wait, 1ms)
}

fn file_id(folder: Path, name: Str) -> FileId? {
  path = try folder.inside(name)
  found = file_details.metadata(path, follow: false) catch _ { none }
  found.map(file => (file.device, file.inode))
}

fn Watcher.handle(edit self, changes: [unix.Change]) {
  var saves = List<Save>(), changed = Set<FileId>()
  for change in changes {
    if change.kind is :watch_ended { fail io.error(@keeper.sources, :missing) }
    if change.kind is :events_lost {
      // The sweep then takes every file for a new one.
      @sources.clear()
      @unclosed.clear()
      @sweep()
      continue
    }

    name = system.decode_file_name(change.name)
    @track_writes(change, name)
    if change.is_folder { continue }
    if not name.has('/') and sources.zone_of(name) is some(zone) { saves.push(Save { zone }) }
    if file_id(@keeper.sources, name) is some(id) { changed.add(id) }
  }

  saves.append(@saves_of_files(changed))

  // Any change to a name, even a folder's or a link's, may make an included one lead elsewhere.
  may_have_moved = changes.any(change => change.kind is not :written | :closed_after_write)
  if may_have_moved { saves.append(@find_changed_includes()) }
  @let_settle(saves)
}

// A write is reported under the file's own name, though any zone's file may be a link to it.
fn Watcher.track_writes(edit self, change: unix.Change, name: Str) {
  if change.kind is :metadata_changed { return }
  if change.is_folder {
    @unclosed.retain((path, _) => not path.starts_with("{name}/"))
  } else if change.kind is :written and @stamp(name) is some(stamp) {
    @unclosed[name] = stamp
  } else {
    _ = @unclosed.swap_remove(name)
  }
}

// Returns a save for each source and included file that's one of `files`, under any name.
fn Watcher.saves_of_files(self, files: Set<FileId>) -> List<Save> {
  var saves = List<Save>()
  for zone, source in @sources {
    if source.stamp is some(own) and files.has(own.id) { saves.push(Save { zone }) }
    for name, was in source.included {
      if was is some(stamp) and files.has(stamp.id) { saves.push(Save { zone, included: name }) }
    }
  }

  saves
}

// Looks at each included file, and returns a save for each zone that last saw it otherwise.
fn Watcher.find_changed_includes(self) -> List<Save> {
  var saves = List<Save>(), found = Map<Text, Stamp?>()
  for zone, source in @sources {
    for name, was in source.included {
      now = found.get_or_insert_by(name, () => snapshots.stamp_included(@keeper.sources, name))
      if now != was { saves.push(Save { zone, included: name }) }
    }
  }

  saves
}

// Starts each saved zone's settling time again. Whoever saved an included file has to hear if
// another file keeps the zone waiting, so such a wait will be reported again.
fn Watcher.let_settle(edit self, saves: [Save]) {
  var zones = Set<Text>()
  for save in saves {
    zones.add(save.zone)
    if save.included is some(name) and @sources[save.zone].reported_wait?.included != name {
      @sources[save.zone].reported_wait = none
    }
  }

  for zone in zones { @restart_settling(zone) }
}

fn Watcher.last_seen(self, source: Source) -> ZoneSeen {
  var seen = ZoneSeen { source: @last_seen_file(source.stamp) }
  for name, stamp in source.included { seen.included[name] = @last_seen_file(stamp) }
  seen
}

fn Watcher.last_seen_file(self, stamp: Stamp?) -> LastSeen {
  is_unclosed = stamp is some(found) and @unclosed.any((_, file) => file.id == found.id)
  LastSeen { stamp, is_unclosed }
}

fn Watcher.sweep(edit self) {
  @next_sweep = Clock.monotonic() + sweep_interval
  zones = @keeper.zones_with_source_or_ledger() catch e {
    if not tasks.is_canceled() { output.print_error(reports.folder_error(e)) }
    return
  }

  var saves = @find_changed_includes()
  for zone in zones {
    if not @sources.has(zone) { @schedule_reload(zone) }
    is_unchanged =
      @sources.get(zone) is some(source) and source.stamp == @stamp(sources.file_name(zone))
    if not is_unchanged { saves.push(Save { zone }) }
  }

  @let_settle(saves)
  @review_clashes()
}

// A clash may end with a change to the published folder, which isn't watched.
fn Watcher.review_clashes(edit self) {
  var namesakes = Namesakes.new()
  for zone, edit source in @sources {
    if source.clash is none or source.due is not none { continue }
    clash = @keeper.find_clash(zone, edit namesakes) catch _ { none }  // A refresh will say why.
    if clash != source.clash { source.due = Clock.monotonic() }
  }
}

// If the file can't be looked at, the keeper says why when it tries to read it.
fn Watcher.stamp(self, name: Str) -> Stamp? {
  stamps.of_path(try @keeper.sources.inside(name)) catch _ { none }
}

// Starts the zone's settling time again. Its $INCLUDE lines are looked at now, so that a file which
// it has only just named has to be left alone too.
fn Watcher.restart_settling(edit self, zone: Str) {
  stamp = @stamp(sources.file_name(zone))
  edit source = @sources.get_or_insert(zone, Source {})
  names =
    snapshots.included_names(@keeper.sources, @keeper.source_file(zone), source.included.keys())
  source.stamp = stamp
  source.included = Map.of(names, name => (name, snapshots.stamp_included(@keeper.sources, name)))
  source.due = Clock.monotonic() + @settle
}

fn Watcher.refresh_settled(edit self) {
  now = Clock.monotonic()
  var namesakes = Namesakes.new()
  for zone, source in @sources.filter((_, each) => each.due is some(due) and due <= now) {
    if not tasks.yield_now() { return }

    // A signal lets the publication that's under way finish.
    seen = @last_seen(source)
    (outcome, reload) = tasks.uncanceled(forever, () => @keeper.refresh(zone, edit namesakes, seen))
    @follow_up(zone, outcome, reload)
  }
}

// Decides what's next for a zone that has just been refreshed.
fn Watcher.follow_up(edit self, zone: Str, outcome: Outcome, reload: ReloadResult) {
  match outcome {
    :unsettled(which) => @keep_waiting(zone, which)
    :current | :no_source | :refused => @end_wait(zone, reload)
    :clashes(file) => @end_wait(zone, reload, clash: file)
    :failed => @end_wait(zone, reload, retry_at: Clock.monotonic() + retry_interval)
  }
}

// Says which file the zone is waiting for, unless that has been said, and lets it settle again.
fn Watcher.keep_waiting(edit self, zone: Str, which: Unsettled) {
  edit source = @sources[zone]
  if source.reported_wait != which {
    output.print_error(reports.unsettled(sources.file_name(zone), which))
  }

  source.reported_wait = which
  source.clash = none
  @restart_settling(zone)
}

// Records that the zone's save has been dealt with, and schedules its expiry and its reload, which
// may have changed.
fn Watcher.end_wait(
  edit self,
  zone: Str,
  reload: ReloadResult,
  clash: Text? = none,
  retry_at: MonotonicTime? = none,
) {
  edit source = @sources[zone]
  source.reported_wait = none
  source.clash = clash
  source.due = retry_at
  @expiries[zone] = Clock.now()
  @reschedule_reload(zone, reload)
}

fn Watcher.reschedule_reload(edit self, zone: Str, reload: ReloadResult) {
  match reload {
    :not_owed | :reloaded => _ = @reloads.swap_remove(zone)
    :failed => @reloads[zone] = Clock.monotonic() + retry_interval
    :left_for_retry(_) => @schedule_reload(zone)
  }
}

// Queues the zone for `retry_reloads`, which finds out whether it's owed one. A try that already
// has a time keeps it.
fn Watcher.schedule_reload(edit self, zone: Str) {
  if @keeper.reload_command is not none and not @reloads.has(zone) {
    @reloads[zone] = Clock.monotonic()
  }
}

// The zone that has waited longest goes first, so that none is left out when turns run short.
fn Watcher.retry_reloads(edit self) {
  start = Clock.monotonic()
  due = @reloads.filter((_, time) => time <= start).entry_list().sorted_by(entry => entry.value)
  for entry in due {
    if not tasks.yield_now() or Clock.monotonic() - start > retry_turn { return }

    zone = entry.key
    reload = tasks.uncanceled(forever, () => @keeper.retry_reload(zone, is_serial_shown: false))
    if reload is :reloaded { @expiries[zone] = Clock.now() }
    @reschedule_reload(zone, reload)
  }
}

fn Watcher.announce_expiries(edit self) {
  now = Clock.now()
  for zone, _ in @expiries.filter((_, expiry) => expiry <= now) {
    if not tasks.yield_now() { return }
    @keeper.published.fail_if_known_gone()

    next: Moment? = tasks.uncanceled(forever, () => @keeper.announce_expiry(zone)) catch failure {
      output.print_error(reports.untracked_expiry(zone, reports.reason(() => fail failure)))
      now + retry_interval
    }

    if next is some(expiry) { @expiries[zone] = expiry } else { @expiries.swap_remove(zone) }
  }
}
