// Compares ledgers with a model of caches that ask every question just before each publication. The
// model has its own records and its own name server, and shares no code with the keeper.
import time { Date }
import ./checks
import ./ledgers { Ledger }
import ./old_answers { OldAnswer }
import ./zone_file

// A name is a letter for each label, from the top down, so "ab" is b.a.example.
table Owner | path: Str {
  top       | ""
  star      | "*"
  a         | "a"
  a_star    | "a*"
  a_b       | "ab"
}

const questions: [Str] = ["", "*", "x", "xx", "a", "a*", "ax", "ab", "abx"]

table Type | number: Int | first: Str  | second: Str {
  a        | 1           | "192.0.2.1" | "192.0.2.2"
  aaaa     | 28          | "::1"       | "::2"
  cname    | 5           | "one.net."  | "two.net."
  ns       | 2           | "one.net."  | "two.net."
}

table Life | seconds: Int {
  short    | 60
  medium   | 900
  long     | 86_400
}

data Row { owner: Owner, kind: Type, is_second: Bool, life: Life }
data World { rows: Set<Row>, minimum: Life }

fn Row.value(self) -> Str {
  if @is_second { @kind.second } else { @kind.first }
}

fn full_name(path: Str) -> Text {
  path.char_list().reversed().map(label => "{label}.").join("") + "example."
}

fn World.text(self) -> Text {
  lines =
    @rows.map(row => "{full_name(row.owner.path)} {row.life.seconds} {row.kind.name} {row.value()}")
  "@ 1w SOA a. b. 1 1 1 1 {@minimum.seconds}\n{lines.join("\n")}"
}

fn World.rows_at(self, path: Str, kind: Type) -> List<Row> {
  @rows.keys().filter(row => row.owner.path == path and row.kind == kind)
}

data Reply { records: Set<(Int, Text)>, seconds: Int }

fn World.ask(self, path: Str, kind: Type) -> Reply {
  rows = @find(path, kind)
  records = Set.of(rows.map(row => (row.kind.number, "{row.value()}")))
  Reply { records, seconds: (rows.first()?.life else @minimum).seconds }
}

fn World.find(self, path: Str, kind: Type) -> List<Row> {
  var owner = "{path}"
  for depth in 1..=path.size {
    referral = @rows_at(path[..depth], :ns)
    if not referral.is_empty() { return referral }
    if not @rows.any(row => row.owner.path.starts_with(path[..depth])) {
      owner = "{path[..depth - 1]}*"
      break
    }
  }

  @rows_at(owner, :cname) + @rows_at(owner, kind)
}

type Edit = add(Row) | remove(u8) | set_life(Owner, Life) | set_minimum(Life)

fn World.after(self, change: Edit) -> World {
  var rows = @rows.keys(), minimum = @minimum
  match change {
    :add(row) => rows.push(row)
    :remove(at) => _ = rows.remove(Int(at) % rows.size)
    :set_life(owner, life) => for edit row in rows {
      if row.owner == owner { row.life = life }
    }
    :set_minimum(life) => minimum = life
  }

  World { rows: Set.of(rows), minimum }
}

data Cached { path: Text, kind: Type, reply: Reply, until: Moment }

// Returns true if a reader of the report would take `answer` to be about this cached reply.
fn tells_of(answer: OldAnswer, cached: Cached) -> Bool {
  name = full_name(cached.path)
  if not name.ends_with(answer.name.trim_prefix("*.")) { return false }
  match answer.content {
    :record(kind, value) | :from_wildcard(kind, value) =>
      cached.reply.records.has((Int(kind), value))
    :no_record(kind) =>
      cached.reply.records.is_empty() and (kind == cached.kind.number or kind == Type.cname.number)
    :nothing_within => cached.reply.records.is_empty()
  }
}

test "the serial rises with each change, and every stale answer in a cache is reported" (
  steps: List<(Edit, Edit?, Life?)>,
) {
  name_server = Row { owner: :top, kind: :ns, is_second: false, life: :short }
  var world = World { rows: Set.of([name_server]), minimum: :medium }
  var now = Moment.epoch(), caches = List<Cached>()
  var ledger = save(none, world, now)

  for (first, second, pause) in steps.first_items(20) {
    now += Duration.from_seconds(pause?.seconds else 1)
    var next = world.after(first)
    if second is some(change) and not next.rows.is_empty() { next = next.after(change) }

    serial = ledger.version.serial
    ledger = save(ledger, next, now) catch zone_file.Broken(_) { continue }
    expect ledger.version.serial == serial + if next == world { 0 } else { 1 }

    for path in questions {
      for kind in Type.all {
        reply = world.ask(path, kind)
        caches.push(Cached { path, kind, until: now + Duration.from_seconds(reply.seconds), reply })
      }
    }

    world = next
    caches.retain(cached => cached.until > now)
    for cached in caches {
      if world.ask(cached.path, cached.kind).records == cached.reply.records { continue }
      expect ledger.lingering.any(
        entry => entry.expires >= cached.until and tells_of(entry.answer, cached)
      )
    }
  }
}

fn save(saved: Ledger?, world: World, now: Moment) -> Ledger {
  source = checks.check(world.text(), "example.")
  planned = ledgers.plan(saved, saved?.version, source, Date { year: 2027, month: 1, day: 8 })
  var ledger = planned else saved else panic("the first save is always published")
  ledger.confirm(now, 0s)
  ledger
}
