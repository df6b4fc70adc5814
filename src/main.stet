// Reads the command line, and starts its command. Exits with 1 if a zone was refused or couldn't be
// handled, and with 2 if the command couldn't run at all.
import cli
import io
import sockets
import ./keeper { Keeper }
import ./namesakes { Namesakes }
import ./output
import ./published { Published }
import ./reloads { ReloadCommand }
import ./reports { CannotStart }
import ./snapshots { Unsettled }
import ./sources
import ./status
import ./watcher
import ./zone_file { Broken }

// Nothing is written but the published folder's copies and ledgers, and whatever the operator's
// reload command writes.
claim never uses files except [
  files.read,
  Published.open_or_create,
  Published.lock,
  Published.install,
  Published.save_ledger,
  reloads.run,
]

// Those have no other callers, so the claims in keeper.stet cover every save.
claim never uses Published.install except [Keeper.publish]

claim never uses Published.save_ledger except [
  Published.install,
  Keeper.reload,
  Keeper.announce_expiry,
]

claim never uses Keeper.publish except [Keeper.refresh]
claim never uses Keeper.reload except [Keeper.publish, Keeper.retry_reload]
claim never uses reloads.run except [Keeper.reload]
claim never uses programs except [reloads.run]

// Only the help and mistakes in the command line are printed without going through output.stet.
// Taking the lock would report a long wait, but it's never asked to wait.
claim never uses Stdout except [output.print, cli.read, cli.report]
claim never uses Log except [output.print_error, cli.report, io.Folder.lock]

// Publishes hand-edited zone files, and raises their serials only when their meaning changes.
type Zonekeeper =
  // publish each settled save
  | watch(sources: cli.File, published: cli.File, WatchOptions, KeeperOptions)
  // only look for mistakes
  | check(files: Files)
  // publish once, and exit
  | publish(sources: cli.File, published: cli.File, KeeperOptions)
  // list lingering answers
  | status(published: cli.File, zones: List<Text>)

type Files = List<cli.File> where it.size > 0
type Delay = Duration where it >= 0s, "can't be negative"

data WatchOptions {
  settle: Delay = 1s,  // how long a file has to be left alone before it's read
}

data KeeperOptions {
  lag: Delay = 0s,         // how long your servers take to follow a new copy
  reload: ReloadCommand?,  // run this by sh after each new copy, with its zone's name in $ZONE
}

Zonekeeper is cli.Cli
WatchOptions is cli.Cli
KeeperOptions is cli.Cli { reload as "--reload COMMAND" }

fn check(file: cli.File) -> Bool {
  name = file.text()
  (front, last_name) = name.cut_last('/')
  zone = sources.zone_of(last_name else front) else {
    output.print_error(reports.misnamed(name))
    return false
  }

  folder: Path = "{file.setting().parent_folder()}"
  sound = sources.load(folder, file.path(), zone) catch failure {
    match failure {
      Broken(broken) => for line in reports.problems(name, broken) { output.print_error(line) }
      Unsettled(which) => output.print_error(reports.unsettled(name, which))
      io.Error(e) => output.print_error(reports.unreadable(name, e))
    }

    return false
  }

  output.print(reports.sound(zone, sound.version.zone))
  true
}

// Runs `work` as the only keeper of the published folder.
fn with_keeper(
  from: Path,
  to: Path,
  options: KeeperOptions,
  work: fn(Keeper) -> Bool fails io.Error,
) -> Bool {
  _ = io.Folder.open_to_read(from)  // A mistyped name shouldn't leave a new folder behind.
  if io.is_same_file(from, to) { fail CannotStart.same_folder }
  if not Published.open(from).zones_with_ledger().is_empty() { fail CannotStart.swapped }

  folder = Published.open_or_create(to)
  _lock = folder.lock() catch io.Error { reason: :busy, .. } { fail CannotStart.locked }
  work(Keeper {
    sources: from,
    published: take folder,
    lag: options.lag,
    reload_command: options.reload,
  })
}

fn publish_all(zone_keeper: Keeper) -> Bool {
  var is_ok = true, namesakes = Namesakes.new()
  for zone in zone_keeper.zones_with_source_or_ledger() {
    (outcome, reload) = zone_keeper.refresh(zone, edit namesakes)
    if outcome is :unsettled(which) {
      output.print_error(reports.unsettled(sources.file_name(zone), which))
    }

    last_reload = match reload {
      :left_for_retry(is_serial_shown) => zone_keeper.retry_reload(zone, is_serial_shown)
      :not_owed | :reloaded | :failed => reload
    }

    if last_reload is :failed or outcome is :refused | :clashes(_) | :unsettled(_) | :failed {
      is_ok = false
    }
  }

  zone_keeper.published.fail_if_known_gone()
  is_ok
}

// How long a publication has to finish after a signal. One that's cut short is finished next time.
const grace = 30s

fn watch(zone_keeper: Keeper, settle: Duration) {
  (_, received) =
    sockets.until_signal([:int, :term, :hup], grace, () => watcher.run(zone_keeper, settle))
  if received is some(signal) { Signals.exit_with_signal(signal) }
}

spec fn is_keeper_of(zone_keeper: Keeper, command: Zonekeeper) -> Bool {
  match command {
    :watch(from, to, _, options) | :publish(from, to, options) =>
      is_set_up(zone_keeper, from, to, options)
    :check(_) | :status(_, _) => false
  }
}

spec fn is_set_up(
  zone_keeper: Keeper,
  from: cli.File,
  to: cli.File,
  options: KeeperOptions,
) -> Bool {
  zone_keeper.sources == from.path()
    and zone_keeper.lag == options.lag
    and zone_keeper.reload_command == options.reload
    and any Published.open_or_create(top) returned folder {
      top == to.path() and identical(folder, zone_keeper.published)
    }
}

fn run(command: Zonekeeper) -> Bool {
  // The folders and the options are those on the command line, and the lock has been taken.
  claim before Keeper.refresh(zone_keeper, _, _, _) {
    Published.lock returned _ and is_keeper_of(zone_keeper, command)
  }

  claim before Keeper.retry_reload(zone_keeper, _, _) {
    Published.lock returned _ and is_keeper_of(zone_keeper, command)
  }

  // The published folder is made, if at all, just once.
  claim Published.open_or_create.calls.size <= 1

  // Nothing is run but the command line's own --reload.
  claim before reloads.run(line, _) {
    match command {
      :watch(_, _, _, options) | :publish(_, _, options) => options.reload == line
      :check(_) | :status(_, _) => false
    }
  }

  match command {
    :watch(from, to, watching, options) => with_keeper(
      from.path(),
      to.path(),
      options,
      zone_keeper => {
        watch(zone_keeper, watching.settle)
        true
      },
    )
    :check(files) => files.count(file => not check(file)) == 0
    :publish(from, to, options) => with_keeper(from.path(), to.path(), options, publish_all)
    :status(folder, zones) => status.run(folder.path(), zones)
  }
}

fn main() -> u8 {
  command = cli.read<Zonekeeper>("zonekeeper") catch e { return cli.report(e) }
  is_ok = run(command) catch failure {
    output.print_error(match failure {
      CannotStart(cause) => reports.cannot_start(cause)
      io.Error(e) => reports.folder_error(e)
    })

    return 2
  }

  if is_ok { 0 } else { 1 }
}
