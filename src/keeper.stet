// Brings one zone's published copy up to date with its source, and says what happened.
import io
import time
import ./checks { Sound }
import ./ledgers { Ledger, NoHigherSerial }
import ./namesakes { Namesakes }
import ./output
import ./published { Published, Untrusted }
import ./reloads { ReloadCommand }
import ./reports
import ./snapshots { Unsettled, ZoneSeen }
import ./sources
import ./zone_file { Broken }

pub data Keeper {
  sources: Path,
  published: Published,
  lag: Duration,
  reload_command: ReloadCommand? = none,
}

pub type Outcome =
  | current  // The copy means what the source does.
  | no_source
  | refused               // The source needs another edit.
  | clashes(file: Text)   // It has no history, and that file spells its zone another way.
  | unsettled(Unsettled)  // One of its files is still being written.
  | failed                // Something else is wrong, and it's worth trying again.

// What became of a zone's reload.
pub type ReloadResult =
  | not_owed
  | reloaded
  | failed  // That has been reported, and it has to be tried again.
  // A refresh reloads only a new copy, and leaves any that's owed from earlier to `retry_reload`.
  | left_for_retry(is_serial_shown: Bool)

pub fn Keeper.source_file(self, zone: Str) -> Path { "{@sources}/{sources.file_name(zone)}" }

// Returns the zones that a run has to look at, in order.
pub fn Keeper.zones_with_source_or_ledger(self) -> List<Text> {
  var zones = Set.of(@published.zones_with_ledger())
  for name in io.list_names(@sources) {
    if sources.zone_of(name) is some(zone) { zones.add(zone) }
  }

  zones.into_list().sorted()
}

// Returns the file that keeps a zone from beginning a history, since it spells the same name
// another way.
pub fn Keeper.find_clash(self, zone: Str, edit namesakes: Namesakes) -> Text? {
  if @published.has_history(zone) { return none }
  others = namesakes.find(zone, () => {
    @zones_with_source_or_ledger() + @published.zones_named_by_any_file()
  })

  for other in others {
    path = @source_file(other)
    is_source = (io.stat(path) is some(found) and found.kind != :folder) catch _ { true }
    if is_source { return path.display() }
    if @published.history_path(other) is some(file) { return file }
  }

  none
}

// Fails only if the published folder has gone, as `retry_reload` does.
pub fn Keeper.refresh(
  self,
  zone: Str,
  edit namesakes: Namesakes,
  seen: ZoneSeen? = none,
) -> (Outcome, ReloadResult) {
  // A plan's source is always this zone's file, read in full and found sound.
  claim before ledgers.plan(_, _, source, _) {
    if source is some(sound) {
      last sources.load(folder, path, name, given) returned loaded
        and folder == @sources
        and path == @source_file(zone)
        and name == zone
        and given == seen
        and identical(loaded, sound)
    } else {
      sources.load failed _
    }
  }

  claim before Keeper.publish(keeper, name, _) { identical(keeper, self) and name == zone }

  // No source is published while it clashes with another spelling.
  claim before Keeper.publish(_, _, source) {
    source is none or Keeper.find_clash(zone: zone) returned none
  }

  claim if succeeds and result.0 is :current {
    sources.load returned _ and Keeper.publish returned _
  }

  @published.fail_if_known_gone()
  (source, outcome) = @load(zone, seen)
  if outcome is :unsettled(_) { return (outcome, :left_for_retry(is_serial_shown: false)) }

  reload = {
    if outcome is not :no_source and @find_clash(zone, edit namesakes) is some(file) {
      output.print_error(reports.clash(sources.file_name(zone), file))
      return (:clashes(file), :not_owed)
    }

    @publish(zone, source)
  } catch failure {
    output.print_error(reports.failed(zone, reports.reason(() => fail failure)))
    return (:failed, :left_for_retry(is_serial_shown: false))
  }

  (outcome, reload)
}

// Returns the source if it's sound. Otherwise it says why not.
fn Keeper.load(self, zone: Str, seen: ZoneSeen?) -> (Sound?, Outcome) {
  file = sources.file_name(zone)
  sound = sources.load(@sources, @source_file(zone), zone, seen) catch failure {
    match failure {
      Unsettled(which) => return (none, :unsettled(which))
      io.Error { reason: :missing | :is_folder, .. } => return (none, :no_source)
      io.Error(e) => {
        output.print_error(reports.unreadable(file, e))
        return (none, :failed)
      }
      Broken(broken) => {
        for line in reports.problems(file, broken) { output.print_error(line) }
        return (none, if broken.has_unreadable { :failed } else { :refused })
      }
    }
  }

  (sound, :current)
}

fn Keeper.publish(self, zone: Str, source: Sound?) -> ReloadResult {
  // The plan is made from this zone's ledger and copy, as they were just read, and the keeper's
  // lag.
  claim before ledgers.plan(saved, in_service, planned_from, _, has_command, lag) {
    identical(planned_from, source)
      and has_command == (@reload_command is not none)
      and lag == @lag
      and (last Published.ledger(folder, name) returned ledger
        and identical(folder, @published)
        and name == zone
        and identical(ledger, saved))
      and (last Published.in_service(folder, name) returned served
        and identical(folder, @published)
        and name == zone
        and identical(served, in_service))
  }

  // Just what it chose is installed, and that's never left out.
  claim before Published.install(folder, name, ledger) {
    identical(folder, @published)
      and name == zone
      and last ledgers.plan returned some(chosen)
      and identical(chosen, ledger)
  }

  // With a command, each new copy is reloaded once it's in place, and nothing else is.
  claim if succeeds and @reload_command is not none {
    ledgers.plan returned none
      or (last Keeper.reload returned reload and result == reload and reload is :reloaded | :failed)
  }

  claim before Keeper.reload(keeper, name, ledger, is_own) {
    identical(keeper, self)
      and name == zone
      and is_own
      and Published.install returned _
      and last Published.save_ledger(_, _, saved) returned _
      and identical(saved, ledger)
  }

  // Nothing is begun in a folder that has gone, however long the files took to read.
  claim before Published.install {
    after ledgers.plan returned _ { Published.fail_unless_known_in_place returned _ }
  }

  claim before reports.expiry { Published.install returned _ }
  claim Published.install.calls.size <= 1
  claim if succeeds { ledgers.plan returned none or Published.install returned _ }
  claim never uses files except [files.read, Published.install, Keeper.reload]

  in_service = @published.in_service(zone)
  saved = @published.ledger(zone)
  if saved is none and in_service is not none { output.print_error(reports.lost_ledger(zone)) }

  next = ledgers.plan(
    saved,
    in_service,
    source,
    time.date(Clock.now()),
    reloads: @reload_command is not none,
    lag: @lag,
  )
  if take next is some(planned) {
    // Installing forgets the answers that have expired, so this is the last chance to say so.
    has_old_answers = not planned.pending.is_empty() or not planned.lingering.is_empty()
    var ledger = planned
    @published.fail_unless_known_in_place()
    @published.install(zone, edit ledger)
    output.print(reports.published(zone, in_service, ledger))
    serial = ledger.version.serial
    reload = @reload(zone, edit ledger, is_own: true, serial, is_serial_shown: true)
    if has_old_answers { output.print(reports.expiry(zone, ledger, Clock.now())) }
    return reload
  }

  served = in_service else return :left_for_retry(is_serial_shown: false)
  output.print(reports.kept(zone, served, has_sound_source: source is not none))
  is_due = saved is some(ledger) and ledger.is_reload_due(served)
  if is_due { :left_for_retry(is_serial_shown: true) } else { :not_owed }
}

// Has the name server load the copy that's in place, which has `serial`. `is_own` says whether
// that copy has the ledger's version.
fn Keeper.reload(
  self,
  zone: Str,
  edit ledger: Ledger,
  is_own: Bool,
  serial: u32,
  is_serial_shown: Bool,
) -> ReloadResult {
  claim before reloads.run(command, name) { @reload_command == command and name == zone }

  // It's reloaded, or is reported as not.
  claim match result {
    :reloaded => reloads.run returned _
    :failed => output.print_error called
    :not_owed => @reload_command is none
    :left_for_retry(_) => false
  }

  claim before reports.reloaded { reloads.run returned _ }

  // The reload stays owed until it has succeeded, and lifetimes count from after that.
  claim before Clock.now { reloads.run returned _ }
  claim before Published.save_ledger(folder, name, saved) {
    identical(folder, @published)
      and name == zone
      and reloads.run returned _
      and last Clock.now returned now
      and ledgers.is_reloaded(saved, old ledger, is_own, now, @lag)
  }

  // The server goes by the folder's name, so that has to be this folder's before and after.
  claim before reloads.run { Published.fail_unless_known_in_place returned _ }
  claim before Published.save_ledger {
    after reloads.run returned _ { Published.fail_unless_known_in_place returned _ }
  }

  claim never uses files except [files.read, reloads.run, Published.save_ledger]

  command = @reload_command else return :not_owed
  {
    @published.fail_unless_known_in_place()
    reloads.run(command, zone)
    @published.fail_unless_known_in_place()
  } catch failure {
    output.print_error(reports.not_reloaded(zone, reports.reason(() => fail failure)))
    return :failed
  }

  if not is_serial_shown { output.print(reports.in_service(zone, serial)) }
  output.print(reports.reloaded(zone))
  ledger.note_reload(is_own, Clock.now(), @lag)
  @published.save_ledger(zone, ledger) catch failure {
    output.print_error(reports.untracked_reload(zone, reports.reason(() => fail failure)))
    return :failed
  }

  :reloaded
}

// Runs the reload that the zone is still owed, if any, without looking at its source. A success
// gives the serial, unless the last line that was printed has shown it.
pub fn Keeper.retry_reload(self, zone: Str, is_serial_shown: Bool) -> ReloadResult {
  // It goes by the ledger and the copy that are on the disk, and runs only if one is due.
  claim before Keeper.reload(keeper, name, ledger, is_own) {
    identical(keeper, self)
      and name == zone
      and (last Published.ledger(_, read_name) returned some(saved)
        and read_name == zone
        and identical(saved, ledger))
      and last Published.in_service(_, read_name) returned some(served)
      and read_name == zone
      and ledger.is_reload_due(served)
      and is_own == (served == ledger.version)
  }

  // One that's due is never passed over in silence.
  claim if fails { Published.fail_if_known_gone failed _ }
  claim fails or match result {
    :reloaded => Keeper.reload returned :reloaded
    :failed => output.print_error called
    :not_owed => @reload_command is none
      or Published.ledger returned none
      or (last Published.ledger returned some(saved)
        and (saved.reload is :not_needed
          or (last Published.in_service returned served and not saved.is_reload_due(served))))
    :left_for_retry(_) => false
  }

  if @reload_command is none { return :not_owed }
  @published.fail_if_known_gone()

  saved = @published.ledger(zone) catch failure {
    output.print_error(reports.untracked_reload(zone, reports.reason(() => fail failure)))
    return :failed
  }

  var ledger = saved else return :not_owed
  if ledger.reload is :not_needed { return :not_owed }

  in_service = @published.in_service(zone) catch failure {
    output.print_error(reports.not_reloaded(zone, reports.reason(() => fail failure)))
    return :failed
  }

  if not ledger.is_reload_due(in_service) { return :not_owed }
  served = in_service else {
    output.print_error(reports.no_copy_to_reload(zone))
    return :failed
  }

  has_old_answers = not ledger.pending.is_empty()
  is_own = served == ledger.version
  reload = @reload(zone, edit ledger, is_own, served.serial, is_serial_shown)
  if reload is :reloaded and has_old_answers {
    output.print(reports.expiry(zone, ledger, Clock.now()))
  }

  reload
}

// Says so if the zone's last old answer has expired, and then forgets them, so that it's said once.
// Returns when to ask again, if there's anything left to wait for.
pub fn Keeper.announce_expiry(self, zone: Str) -> Moment? {
  // The all-clear is for the ledger that's on the disk, and only if the copy agrees with it.
  claim before reports.expiry(_, ledger, now) {
    last Clock.now returned now
      and (last Published.ledger(_, name) returned some(saved)
        and name == zone
        and identical(saved, ledger))
      and last Published.is_in_step(_, name, checked) returned true
      and name == zone
      and identical(checked, ledger)
  }

  // The ledger is only rewritten to forget expired answers.
  claim before Published.save_ledger(folder, name, saved) {
    identical(folder, @published)
      and name == zone
      and last Published.ledger(_, read_name) returned some(was)
      and read_name == zone
      and identical(saved.version, was.version)
      and saved.reload == was.reload
      and saved.lag == was.lag
      and saved.is_installed
      and was.is_installed
      and last Clock.now returned now
      and was.expiry(now) is :passed
      and every entry in saved.lingering { was.lingering.has(entry) }
  }

  var ledger = try @published.ledger(zone)
  if ledger.lingering.is_empty() { return none }

  now = Clock.now()
  if ledger.expiry(now) is :at(last) { return last }
  if ledger.expiry(now) is :awaits_reload { return none }
  if not @published.is_in_step(zone, ledger) {
    output.print(reports.out_of_step(zone))
    return none
  }

  output.print(reports.expiry(zone, ledger, now))
  ledger.forget_expired(now)
  @published.save_ledger(zone, ledger)
  none
}
