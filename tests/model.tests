// A slow, plain model of a record, which shares no logic with the package. It keeps one log of what
// was entered, and answers each question by recursion on paths.
import rekind { Entry, Misfit, Reason, Refusal, Table, Translation, Value }

pub type Kind = text(max_chars: Size?) | number(min: Int, max: Int) | flag | choice(List<Text>)

// `home` is the path and the variant of the `one_of` that the field is directly in. Equivalent
// fields have the same `group`.
pub data Plan {
  kind: Kind,
  is_required: Bool,
  home: (Text, Text)?,
  group: Text,
  translation: Translation? = none,
  is_one_of: Bool = false,
}

pub data Model {
  plans: Map<Text, Plan> = Map(),
  tables: List<Table> = [],
  secret_fields: Set<Text> = Set(),
  log: List<Entry> = [],
  last_change: Entry? = none,  // It's none after a clear, and in a record that has been resumed.
}

pub fn Model.has_field(self, path: Str) -> Bool {
  (selector, variant) = @plans[path].home else return true
  @value(selector) == :text(variant)
}

pub fn Model.are_equivalent(self, a: Str, b: Str) -> Bool { @plans[a].group == @plans[b].group }

pub fn Model.value(self, path: Str) -> Value? {
  if not @has_field(path) { return none }
  @held(path, try @log.last_where(entry => @held(path, entry) is not none))
}

// What an entry means, spelled out with its type, or none if the field's translation doesn't cover
// the value.
fn Model.meaning(self, entry: Entry) -> Text? {
  plan = @plans[entry.field]
  match plan.translation {
    none => typed(entry.value)
    some(:words(_, meanings)) => {
      :choice(options) = plan.kind else return none
      option = try options.first_where(option => entry.value == :text(option))
      typed(meanings.get(option) else entry.value)
    }
    some(:unit(_, unit)) => {
      number = try "{entry.value}".to_int()
      if "{number}" != "{entry.value}" { return none }
      "number {i128(number) * unit}"
    }
  }
}

fn typed(value: Value) -> Text {
  match value {
    :text(text) => "text {text}"
    :number(number) => "number {number}"
    :flag(flag) => "flag {flag}"
  }
}

pub fn Model.are_same(self, a: Entry, b: Entry) -> Bool {
  if not @are_equivalent(a.field, b.field) { return false }
  a == b or (@meaning(a) is some(meaning) and @meaning(b) == meaning)
}

// Tries each value of the field's type that could be the same, whatever its limits and tables.
fn Model.said(self, path: Str, entry: Entry) -> Value? {
  if not @are_equivalent(entry.field, path) { return none }
  rest = (@meaning(entry) else "").cut(' ').1 else ""
  unit = if @plans[path].translation is some(:unit(_, unit)) { unit } else { 1 }
  rounded = (Int.of(i128.parse(rest) / unit) catch _ { none }) else 0
  candidates: List<Value> = match @plans[path].kind {
    :text(_) => [:text(rest), :text("{rounded}"), :text("{entry.value}")]
    :number(_, _) => [:number(rounded)]
    :flag => [:flag(false), :flag(true)]
    :choice(options) => options.map(option => Value.text(option))
  }

  candidates.first_where(value => @are_same(entry, Entry { field: path, value }))
}

fn Model.held(self, path: Str, entry: Entry) -> Value? {
  value = try @said(path, entry)
  if @accepts(path, value) { value } else { none }
}

// Why a value that was on screen is in no field now.
pub fn Model.reason_lost(self, lost: Entry) -> Reason {
  fields = @plans.keys().filter(path => @has_field(path) and @are_equivalent(path, lost.field))
  [target] = fields else return :no_field
  said = @said(target, lost)
  if said is none and [lost.field, target].any(path => @plans[path].translation is not none) {
    return :no_exact_translation(target)
  }

  if @misfit(target, said else lost.value) is some(why) {
    :misfit(target, why)
  } else {
    :newer_entry(target)
  }
}

pub fn Model.accepts(self, path: Str, value: Value) -> Bool { @misfit(path, value) is none }

pub fn Model.misfit(self, path: Str, value: Value) -> Misfit? {
  if @misfit_alone(path, value) is some(why) { return why }
  :text(option) = value else return none
  against = @tables.filter(table => table.field == path and not @table_allows(table, option))
  :ruled_out((try against.first()).depends_on)
}

// Why the field couldn't take the value, even if it had no tables.
pub fn Model.misfit_alone(self, path: Str, value: Value) -> Misfit? {
  match (@plans[path].kind, value) {
    (:text(some(limit)), :text(text)) if text.char_list().size > limit => :too_long(limit)
    (:number(min, _), :number(number)) if number < min => :too_small(min)
    (:number(_, max), :number(number)) if number > max => :too_large(max)
    (:text(_), :text(_)) | (:number(_, _), :number(_)) | (:flag, :flag(_)) => none
    (:choice(options), :text(option)) => if options.has(option) { none } else { :not_an_option }
    else => :wrong_type
  }
}

// Why a value can't be entered, or why the field can't be cleared if the value is none.
pub fn Model.refusal(self, path: Str, value: Value?) -> Refusal? {
  if not @plans.has(path) { return :unknown_field(path) }
  if not @has_field(path) { return :inactive_field(path) }
  if value == :text("") { return none }
  :misfit(path, try @misfit(path, try value))
}

// All that's wrong with a stored record. Each value is in its own field, so none is carried.
pub fn Model.faults_in(self, stored: Map<Text, Value>) -> List<Refusal> {
  var alone = Model { ..self, log: [] }
  for field, _ in @plans {
    alone.plans[field].group = field
    alone.plans[field].translation = none
    if stored.get(field) is some(value) and value != :text("") {
      alone.log.push(Entry { field, value })
    }
  }

  stored
    .filter((field, value) => value != :text("") or not @plans.has(field))
    .filter_map((field, value) => alone.refusal(field, value))
}

fn Model.table_allows(self, table: Table, option: Text) -> Bool {
  if not table.depends_on.all(parent => @has_field(parent)) { return true }
  chosen = table.depends_on.map(parent => @value(parent))
  table.rows.any(
    row => row.allow.has(option) and row.when.map(when => some(Value.text(when))) == chosen
  )
}

fn Model.applying_tables(self, path: Str) -> List<Table> {
  @tables.filter(
    table => table.field == path and table.depends_on.all(parent => @has_field(parent))
  )
}

fn Model.is_let_off(self, path: Str) -> Bool {
  :choice(options) = @plans[path].kind else return false
  @value(path) is none and @applying_tables(path).any(table => {
    are_made = table.depends_on.all(parent => @value(parent) is not none)
    (are_made and not options.any(option => @table_allows(table, option)))
      or table.depends_on.any(parent => @is_let_off(parent))
  })
}

pub fn Model.is_needed(self, path: Str) -> Bool {
  if not @has_field(path) or @value(path) is not none { return false }
  (@plans[path].is_required and not @is_let_off(path))
    or @tables.any(
      table => table.depends_on.any(parent => parent == path)
        and @applying_tables(table.field).has(table)
        and @is_needed(table.field)
    )
}

pub fn Model.values(self) -> Map<Text, Value> {
  Map.of_pairs(@plans.keys().filter_map(path => (path, try @value(path))))
}

// The entries that no field shows. If a value was entered again, only its last entry counts.
pub fn Model.parked(self) -> List<Entry> {
  shown = @values().map((field, value) => Entry { field, value })
  var parked = List<Entry>()
  for at, entry in @log {
    others = shown + @log[at + 1..]
    if not others.any(other => @are_same(other, entry)) { parked.push(entry) }
  }

  parked
}

// The field is secret, or is equivalent to one that is.
pub fn Model.is_secret(self, path: Str) -> Bool {
  @secret_fields.any(secret => @are_equivalent(secret, path))
}

pub fn Model.enter(edit self, path: Str, value: Value) {
  if value == :text("") { return @clear(path) }
  if @last_change == Entry { field: path, value } { return }
  @last_change = Entry { field: path, value }
  before = @values()
  if @value(path) is some(replaced) {
    @log = @log.filter(entry => not @are_same(entry, Entry { field: path, value: replaced }))
  }

  @log.push(Entry { field: path, value })
  @renew_grounds(path, before)
}

// The entries that no field could take, whatever its tables say.
fn Model.obsolete(self) -> Set<Entry> {
  groups = @plans.keys().group_by(path => @plans[path].group)
  Set.of(@log).filter(
    entry => not groups[@plans[entry.field].group].any(
      path => @said(path, entry) is some(value) and @misfit_alone(path, value) is none
    )
  )
}

// Each obsolete value forgets the older ones of its field and the equivalents, unless they're
// obsolete too.
pub fn Model.resume(edit self) {
  obsolete = @obsolete()
  var kept = List<Entry>()
  for entry in @log {
    if obsolete.has(entry) {
      kept.retain(older => not @are_equivalent(older.field, entry.field) or obsolete.has(older))
    }

    kept.push(entry)
  }

  @log = kept
  @last_change = none
}

pub fn Model.clear(edit self, path: Str) {
  if @value(path) is none { return }
  @last_change = none
  before = @values()
  @log = @log.filter(entry => @held(path, entry) is none)
  @renew_grounds(path, before)
}

// The choices that a changed field rests on, and that stayed as they were, go to the end of the
// log, where only the field's own entry is newer.
fn Model.renew_grounds(edit self, path: Str, before: Map<Text, Value>) {
  grounds = @grounds(path)
  kept = @values()
    .filter((field, shown) => field == path or (grounds.has(field) and before.get(field) == shown))
  @log =
    @log.sorted_by(entry => kept.any((field, value) => @are_same(entry, Entry { field, value })))
}

// The field, its equivalents and their parents, then theirs, and so on.
fn Model.grounds(self, path: Str) -> List<Text> {
  var found: List<Text> = [path], done = 0
  while done < found.size {
    equivalents = @plans.keys().filter(other => @are_equivalent(other, found[done]))
    for next in equivalents + @parents(found[done]) { found.push_unique(next) }
    done += 1
  }

  found
}

// Whether one choice of variants brings both fields into a record.
pub fn Model.can_have_both(self, a: Str, b: Str) -> Bool {
  @homes(a).all(first => @homes(b).all(second => first.0 != second.0 or first.1 == second.1))
}

fn Model.homes(self, path: Str) -> List<(Text, Text)> {
  home = @plans[path].home else return []
  @homes(home.0) + [home]
}

// The field's `one_of`, and the choices that its tables look at.
pub fn Model.parents(self, path: Str) -> List<Text> {
  var parents = @tables.filter(table => table.field == path).flat_map(table => table.depends_on)
  if @plans[path].home is some((selector, _)) { parents.push(selector) }
  parents
}

// Whether `other` is this field, a parent of it, a parent of one of those, and so on. Unlike
// `grounds`, this ignores equivalents.
pub fn Model.descends_from(self, path: Str, other: Str) -> Bool {
  path == other or @parents(path).any(parent => @descends_from(parent, other))
}
