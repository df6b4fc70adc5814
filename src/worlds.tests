// Small zones, and a name server for them. They share no code with the keeper.

// A name is a letter for each label, from the top down, so "ab" is b.a.example.
pub table Owner | path: Str {
  top           | ""
  star          | "*"
  a             | "a"
  a_star        | "a*"
  a_b           | "ab"
}

pub table Type | number: Int | first: Str  | second: Str {
  a            | 1           | "192.0.2.1" | "192.0.2.2"
  aaaa         | 28          | "::1"       | "::2"
  cname        | 5           | "one.net."  | "two.net."
  ns           | 2           | "one.net."  | "two.net."
  dname        | 39          | "one.net."  | "two.net."
  ds           | 43          | "1 1 0 aa"  | "1 1 0 bb"
  soa          | 6           | "900"       | "86400"
}

pub table Life | seconds: Int {
  short        | 60
  medium       | 900
  long         | 86_400
}

pub data Row { owner: Owner, kind: Type, is_second: Bool = false, life: Life = :short }

// An SOA's value is just its minimum.
pub fn Row.value(self) -> Str {
  if @is_second { @kind.second } else { @kind.first }
}

pub data World { rows: Set<Row> }

// Returns a sound zone's first records, and `rows`.
pub fn World.new(rows: [Row]) -> World {
  top = [Row { owner: :top, kind: :soa, life: :long }, Row { owner: :top, kind: :ns }]
  World { rows: Set.of(top + rows) }
}

// Every mix of what may stand at a name, below it and at a wildcard beside it.
pub fn small_worlds() -> List<World> {
  at_name: List<List<Type>> = [
    [],
    [:a],
    [:cname],
    [:ns],
    [:ns, :ds],
    [:ns, :a],
    [:dname],
    [:dname, :a],
  ]
  below: List<List<Row>> = [
    [],
    [Row { owner: :a_b, kind: :a }],
    [Row { owner: :a_b, kind: :ns }],
    [Row { owner: :a_star, kind: :a }],
    [Row { owner: :a_star, kind: :cname }],
  ]
  beside: List<List<Row>> = [
    [],
    [Row { owner: :star, kind: :a, life: :long }],
    [Row { owner: :star, kind: :cname, life: :long }],
  ]

  at_name.flat_map(kinds => below.flat_map(lower => beside.map(wildcard => {
    World.new(kinds.map(kind => Row { owner: :a, kind }) + lower + wildcard)
  })))
}

pub fn full_name(path: Str) -> Text {
  path.char_list().reversed().map(label => "{label}.").join("") + "example."
}

pub fn World.text(self) -> Text {
  lines = @rows.map(row => {
    front = if row.kind is :soa { "a. b. 1 1 1 1 " } else { "" }
    "{full_name(row.owner.path)} {row.life.seconds} {row.kind.name} {front}{row.value()}\n"
  })

  lines.join("")
}

pub type Edit = add(Row) | remove(u8) | change_value(u8) | set_life(Owner, Life)

pub fn World.after(self, change: Edit) -> World {
  var rows = @rows.keys()
  match change {
    :add(row) => rows.push(row)
    :remove(at) => _ = rows.remove(Int(at) % rows.size)
    :change_value(at) => {
      edit row = rows[Int(at) % @rows.size]
      row.is_second = not row.is_second
    }
    :set_life(owner, life) => for edit row in rows {
      if row.owner == owner { row.life = life }
    }
  }

  World { rows: Set.of(rows) }
}

// Glue is the addresses that come with a referral.
pub data Question { path: Text, kind: Type, is_for_glue: Bool = false }

// With no rows, it's "no such record".
pub data Reply { question: Question, rows: Set<Row>, seconds: Int }

pub const paths: [Str] = ["", "*", "*x", "x", "xx", "a", "a*", "a*x", "ax", "ab", "abx"]

// Returns all that a server with this zone could tell a cache.
pub fn World.replies(self) -> List<Reply> {
  lookups = paths.flat_map(path => Type.all.map(kind => Question { path, kind }))
  glue = @rows.keys().filter(row => row.kind is :a | :aaaa).map(row => {
    Question { path: row.owner.path, kind: row.kind, is_for_glue: true }
  })

  (lookups + glue).map(question => @ask(question))
}

pub fn World.ask(self, question: Question) -> Reply {
  Question { path, kind, is_for_glue } = question
  rows = if is_for_glue { @rows_at(path, kind) } else { @find(path, kind) }
  Reply { question, rows: Set.of(rows), seconds: rows.first()?.life.seconds else @gap_seconds() }
}

fn World.gap_seconds(self) -> Int {
  soa = @rows_at("", :soa)[0]
  min(soa.life.seconds, soa.value().to_int() else panic("the minimum is a number"))
}

fn World.rows_at(self, path: Str, kind: Type) -> List<Row> {
  @rows.keys().filter(row => row.kind == kind and row.owner.path == path)
}

fn World.find(self, path: Str, kind: Type) -> List<Row> {
  var owner = "{path}"
  for depth in 1..=path.size {
    renaming = @rows_at(path[..depth - 1], :dname)
    if not renaming.is_empty() { return renaming }

    // A delegation's DS records are the parent's to give.
    referral = @rows_at(path[..depth], :ns)
    if not referral.is_empty() and not (depth == path.size and kind is :ds) { return referral }

    if not @rows.any(row => row.owner.path.starts_with(path[..depth])) {
      owner = "{path[..depth - 1]}*"
      break
    }
  }

  @rows_at(owner, :cname) + @rows_at(owner, kind)
}
