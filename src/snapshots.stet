// Reads a zone's source and the files that it includes, as they were at one moment.
import file_details
import io
import system
import ./includes { Contents, Includes }
import ./stamps { Stamp }

// Someone is still writing a file, so what it holds may be only the first part. That's the source,
// unless an included one is named.
pub data Unsettled { included: Text? = none }

// What a watcher knew of a file when its settling time began.
pub data LastSeen { stamp: Stamp?, is_unclosed: Bool }
pub data ZoneSeen { source: LastSeen, included: Map<Text, LastSeen> = Map() }

pub type Snapshot {
  pub readonly source: List<u8>,
  pub readonly included: Includes = Map(),
  pub readonly has_unreadable: Bool = false,  // whether a file is there, but couldn't be read
  files: List<Stamp>,  // one for each reading, and the first of a file's is at its id
  line_count: Int = 0,
  unsettled: Text? = none,  // the first included file that's still being written
}

// Fails unless every file was closed, and they all held this at once.
pub fn take_settled(folder: Path, path: Path, seen: ZoneSeen?) -> Snapshot {
  claim before Snapshot.read(from, file, given) {
    from == folder and file == path and given == seen
  }

  // The result was read in full with no file being written, and twice alike if it has several.
  claim if succeeds {
    result.unsettled is none
      and Snapshot.read.calls.size == (if result.included.is_empty() { 1 } else { 2 })
      and every Snapshot.read returned reading { reading == result }
  }

  snapshot = Snapshot.read(folder, path, seen)
  if snapshot.unsettled is some(name) { fail Unsettled { included: name } }

  // If a second reading finds the same, that's what the files held between the two.
  if not snapshot.included.is_empty() {
    again = Snapshot.read(folder, path, seen)
    if again != snapshot { fail Unsettled { included: snapshot.first_change(again) } }
  }

  snapshot
}

// Returns the names of the files that a zone includes, directly or not. A file that's being written
// can't say which those are, so then the `earlier` ones are kept.
pub fn included_names(folder: Path, path: Path, earlier: [Text]) -> List<Text> {
  snapshot = Snapshot.read(folder, path, none) catch failure {
    return if failure is Unsettled(_) { copy earlier } else { [] }
  }

  if snapshot.unsettled is none {
    snapshot.included.keys()
  } else {
    snapshot.included.keys() + earlier
  }
}

fn Snapshot.first_change(self, later: Snapshot) -> Text? {
  if later.source != @source { return none }
  for name, found in @included {
    if later.included.get(name) != found { return name }
  }

  none
}

fn Snapshot.read(folder: Path, path: Path, seen: ZoneSeen?) -> Snapshot {
  claim if succeeds {
    any read_closed(file, given) returned whole {
      file == path and given == seen?.source and whole.1 == result.source
    }
  }

  // Each file goes through the one function that asks whether it's open for writing.
  claim never uses files except [read_closed, locate, stamp_included]

  // No other file is opened unless its name was just found to stay inside the folder.
  claim before read_closed(file, _) { file == path or was_found_inside(folder, file) }

  (stamp, source) = read_closed(path, seen?.source)
  names = includes.names_in(source)
  var snapshot = Snapshot { source, files: [stamp] }
  snapshot.follow(folder, names, seen)
  snapshot
}

spec fn was_found_inside(folder: Path, file: Path) -> Bool {
  last file_details.resolve_inside(top, _, _) returned found and top == folder and found == file
}

// Adds the named files, and those that they include, in the order that a parser comes to them.
fn Snapshot.follow(edit self, folder: Path, names: [Text], seen: ZoneSeen?) {
  claim before read_closed(file, _) { was_found_inside(folder, file) }
  claim @source == old @source

  for name in names {
    if @line_count == includes.max_lines { return }
    @line_count += 1
    if @included.has(name) { continue }

    (stamp, text) = read_included(folder, name, seen) catch failure {
      @included[name] = :refused(match failure {
        Outside(_) => "it's outside the source's folder, or in one that can't be entered"
        io.Error(e) => {
          if e.reason is not :missing | :not_folder | :is_folder | :not_file | :invalid {
            @has_unreadable = true
          }

          "{e.reason}"
        }
        Unsettled(_) => {
          if @unsettled is none { @unsettled = name }
          "it's still being written"
        }
      })

      continue
    }

    earlier = @files.find_where(other => other.id == stamp.id)
    inner_names = if earlier is none { includes.names_in(text) } else { [] }
    @included[name] = :found(Contents { id: earlier else @files.size, text })
    @files.push(stamp)
    @follow(folder, inner_names, seen)
  }
}

data Outside {}

fn locate(folder: Path, name: Str) -> Path {
  file_details.resolve_inside(folder, name, :follow) catch io.Error { reason: :denied, .. } {
    fail Outside {}
  }
}

// Returns none for a name that's refused or leads to nothing.
pub fn stamp_included(folder: Path, name: Str) -> Stamp? {
  stamps.of_path(locate(folder, name)) catch _ { none }
}

fn read_included(folder: Path, name: Str, seen: ZoneSeen?) -> (Stamp, List<u8>) {
  // Under a watcher, it's read only with what the watcher knows of that name.
  claim before read_closed(_, given) {
    if seen is some(zone) { given is not none and given == zone.included.get(name) }
  }

  zone = seen else return read_closed(locate(folder, name), none)

  // A file that the watcher didn't know of has had no settling time, and nor has one that just
  // went.
  last = zone.included.get(name) else fail Unsettled {}
  if last.stamp != stamp_included(folder, name) { fail Unsettled {} }
  read_closed(locate(folder, name), last)
}

fn read_closed(path: Path, seen: LastSeen?) -> (Stamp, List<u8>) {
  // The result is the whole file, and it's never read while it's known to be open for writing.
  claim before io.File.read_all {
    last io.real_path(given) returned real
      and given == path
      and last io.is_open_for_writing(asked) returned is_open
      and asked == system.any_path(real)
      and (is_open == false or (is_open is none and seen?.is_unclosed != true))
  }

  // Nor is it read if it has changed since its settling time began.
  claim before io.File.read_all {
    if seen is some(known) { last stamps.of_file returned now and known.stamp == now }
  }

  claim before file_details.open_regular_file(opened) { opened == path }
  claim if succeeds {
    last io.File.read_all returned contents and contents == result.1
  }

  file = file_details.open_regular_file(path)
  file.fail_if_changed(() => {
    stamp = stamps.of_file(file)
    if seen is some(last) and last.stamp != stamp { fail Unsettled {} }

    // A link has no writers, so ask about the file that it leads to, which is already open here.
    target = system.any_path(io.real_path(path))

    // Linux only tells root and the file's owner. Anyone else has just the events to go by.
    is_open = io.is_open_for_writing(target) else seen?.is_unclosed
    if is_open == true { fail Unsettled {} }
    (stamp, file.read_all())
  }) catch io.Error { reason: :changed, .. } {
    fail Unsettled {}
  }
}
