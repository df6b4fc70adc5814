// Compares the old answers that the keeper reports with a model of caches, which ask every question
// at the last moment that a server may still give the old reply.
import time { Date }
import ./checks { Sound }
import ./ledgers { Ledger }
import ./old_answers { OldAnswer }
import ./worlds { Edit, Life, Reply, Row, Type, World, full_name, small_worlds }
import ./zones { Version }

fn sound(world: World) -> Sound? {
  checks.check(world.text(), "example.") catch _ { none }
}

// Returns true if the reply is wrong now, or would be kept for longer than it should.
fn is_outdated(reply: Reply, world: World) -> Bool {
  now = world.ask(reply.question)
  now.rows != reply.rows or now.seconds < reply.seconds
}

// Returns true if a reader of the report would take `answer` to be about this reply.
fn tells_of(answer: OldAnswer, reply: Reply) -> Bool {
  name = full_name(reply.question.path)
  match answer.content {
    :record(kind, value) => reply.rows.any(row => {
      has_value(row, kind, value) and full_name(row.owner.path) == answer.name
    })
    :from_wildcard(kind, value) => name.ends_with(answer.name)
      and reply.rows.any(row => has_value(row, kind, value) and row.owner.path.ends_with("*"))
    :no_record(kind) => reply.rows.is_empty()
      and (kind == reply.question.kind.number or kind == Type.cname.number)
      and (name == answer.name
        or (answer.name.strip_prefix("*") is some(parent) and name.ends_with(parent)))
    :nothing_within => reply.rows.is_empty() and name.ends_with(answer.name)
    :forgotten => false
  }
}

fn is_entry_for(answer: OldAnswer, reply: Reply) -> Bool {
  answer.ttl == reply.seconds and tells_of(answer, reply)
}

fn has_value(row: Row, kind: u16, value: Str) -> Bool {
  kind == row.kind.number
    and row.value() == if row.kind is :soa { value.cut_last(' ').1 else "" } else { value }
}

test "between any two small zones, just the outdated replies are listed, with their lifetimes" {
  zones = small_worlds().filter_map(world => sound(world).map(source => (world, source.version)))
  expect zones.size == 78

  for (before, was) in zones {
    replies = before.replies()
    for (after, now) in zones {
      answers = old_answers.superseded(was, now.zone)
      outdated = replies.filter(reply => is_outdated(reply, after))
      missed = outdated.filter(reply => not answers.any(answer => is_entry_for(answer, reply)))
      needless = answers.filter(answer => not outdated.any(reply => is_entry_for(answer, reply)))
      change = "{before.text()}\nbecomes\n{after.text()}"
      expect (if missed.is_empty() and needless.is_empty() { "" } else { change }, missed, needless)
        == ("", [], [])
    }
  }
}

// What may happen to the published copy, or to the ledger, before a save.
type Tampering = remove | restore_previous | change(Edit, raises_serial: Bool) | remove_ledger

// Where a publication may be cut short.
type Stop = before_copy | after_copy

// How the reload command ends, if the keeper has one.
type Ending = success | failure

data Step {
  first: Edit,
  second: Edit?,
  pause: Life?,
  tampering: Tampering?,
  stop: Stop?,
  reload: Ending?,
  lag: Life?,
}

data Numbered { world: World, serial: u32 }

fn Numbered.version(self) -> Version? { Version { ..(try sound(@world)).version, serial: @serial } }

// A reply may have been outdated by some version, though a later one has put it back.
data Given { reply: Reply, was_outdated: Bool = false }

data Cached { given: Given, until: Moment }

type Model {
  lag: Duration = 0s,         // of the run at hand
  lags: List<Duration> = [],  // of the publications that servers haven't followed, and their reload
  ledger: Ledger?,
  last: Numbered,      // the last version that the keeper numbered
  previous: Numbered,  // the one before that
  in_service: Numbered?,
  now: Moment = Moment.epoch(),
  still_given: List<Given> = [],  // what servers may say until a publication finishes
  is_waiting: Bool = false,       // whether servers follow the last version only once it's reloaded
  caches: List<Cached> = [],
  // How long the answers that went with a lost ledger are taken to last, and then until when.
  lost_seconds: Int? = none,
  lost_until: Moment? = none,
}

const today = Date { year: 2027, month: 1, day: 8 }

fn Model.new() -> Model {
  first = Numbered { world: World([]), serial: 2 }
  var ledger = ledgers.plan(none, none, sound(first.world), today) else panic("it's the first save")
  ledger.confirm(Moment.epoch())
  Model { ledger, last: first, previous: first, in_service: first }
}

fn Model.tamper(edit self, tampering: Tampering) {
  match tampering {
    :remove => @in_service = none
    :remove_ledger => @ledger = none
    :restore_previous => @in_service = @previous
    :change(change, raises_serial) => if @in_service is some(served) {
      world = served.world.after(change)
      serial = served.serial + if raises_serial { 3 } else { 0 }
      if sound(world) is not none { @in_service = Numbered { world, serial } }
    }
  }
}

fn Model.save(edit self, world: World, stop: Stop?, reload: Ending?) {
  source = sound(world)
  planned = ledgers.plan(@ledger, @in_service?.version(), source, today, reload is not none, @lag)
  if source is not none {
    if @ledger is none { @start_again(world) }
    @number(world)
  }

  if planned is some(next) {
    @ledger = next
    @lags.push(@lag)
    if reload is not none { @is_waiting = true }
    if stop != :before_copy { @in_service = @last }
    if stop is none { @finish() }
  }

  if stop is none and reload == :success { @reload() }
  if @ledger is some(ledger) { expect ledger.version == @last.version() }
  if source is not none and stop is none {
    expect @in_service == @last and @ledger?.is_installed == true
  }
}

// With no ledger, the copy is all that can be known of the past.
fn Model.start_again(edit self, world: World) {
  @last = @in_service else Numbered { world, serial: 2 }
  @still_given.clear()
  @caches.clear()
  @lags.clear()
  @is_waiting = false
  @lost_seconds = if @in_service is some(served) {
    served.world.rows.map(row => row.life.seconds).max()
  } else {
    none
  }

  @lost_until = none
}

// Secondaries may have the last version that was numbered, or the copy, or some of each.
fn Model.number(edit self, world: World) {
  if world == @last.world and @in_service == @last { return }

  var highest = @last
  @still_given.append(@last.world.replies().map(reply => Given { reply }))
  if @in_service is some(served) and served != @last {
    @still_given.append(served.world.replies().map(reply => Given { reply }))
    if served.serial >= @last.serial { highest = served }
  }

  for edit given in @still_given {
    if is_outdated(given.reply, world) { given.was_outdated = true }
  }

  if world != @last.world or highest != @last {
    @previous = replace(edit @last, Numbered { world, serial: highest.serial + 1 })
  }
}

fn Model.finish(edit self) {
  edit ledger = @ledger else panic("it has just been planned")
  ledger.confirm(@now)
  if not @is_waiting { @follow() }
}

fn Model.reload(edit self) {
  edit ledger = @ledger else return
  served = @in_service else return
  is_due = ledger.is_reload_due(served.version())
  if served == @last { expect is_due == @is_waiting }
  if not is_due { return }

  ledger.note_reload(served == @last, @now, @lag)
  if served == @last {
    @is_waiting = false
    @lags.push(@lag)
    if ledger.is_installed { @follow() }
  }
}

// Servers take up the last version, and stop giving out the old replies.
fn Model.follow(edit self) {
  lag = replace(edit @lags, []).max() else panic("something was published")
  if @lost_seconds.take() is some(seconds) {
    @lost_until = @now + lag + Duration.from_seconds(seconds)
  }

  // With a smaller lag than before, they're taken to have left the earlier versions sooner too.
  for edit cached in @caches {
    if cached.given.was_outdated { continue }
    cached.until = min(cached.until, @now + lag + Duration.from_seconds(cached.given.reply.seconds))
  }

  for given in replace(edit @still_given, []) {
    @caches.push(Cached { until: @now + lag + Duration.from_seconds(given.reply.seconds), given })
  }
}

fn Model.compare(edit self) {
  @caches.retain(cached => cached.until > @now)
  ledger = @ledger else return
  if not ledger.is_installed { return }

  // There's no expiry just while a server that hasn't been reloaded may give out an old reply.
  is_unknown = @lost_seconds is not none or @still_given.any(given => given.was_outdated)
  expect (ledger.expiry(@now) is :awaits_reload) == is_unknown

  // No expiry is early.
  if not is_unknown and @lost_until is some(until) and until > @now {
    expect ledger.expiry(@now) is :at(last) and last >= until
  }

  for cached in @caches {
    if not is_outdated(cached.given.reply, @last.world) { continue }

    // Such an answer has no expiry yet, and is checked once it has one.
    if is_unknown and ledger.pending.any(answer => tells_of(answer, cached.given.reply)) {
      continue
    }

    expect ledger.lingering.any(
      entry => entry.expires >= cached.until and tells_of(entry.answer, cached.given.reply)
    )
  }

  // None is late, or for an answer that never changed.
  outdated = @caches.filter(cached => cached.given.was_outdated)
  for entry in ledger.lingering {
    if entry.expires <= @now { continue }
    if entry.expires == @lost_until and entry.answer.content is :forgotten { continue }

    expect outdated.any(
      cached => cached.until == entry.expires and is_entry_for(entry.answer, cached.given.reply)
    )
  }
}

test "the serial rises with each change, and just the stale answers in caches are reported" (
  steps: List<Step>,
) {
  var model = Model()
  for step in steps.first_items(20) {
    model.now += Duration.from_seconds(step.pause?.seconds else 1)
    model.lag = Duration.from_seconds(step.lag?.seconds else 0)
    if step.tampering is some(tampering) { model.tamper(tampering) }

    var next = model.last.world.after(step.first)
    if step.second is some(change) { next = next.after(change) }
    model.save(next, step.stop, step.reload)
    model.compare()
  }
}
