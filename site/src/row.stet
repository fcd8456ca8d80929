// A row of stored engines. It's kept as a JSON list, but each engine is read by itself, and what
// can't be read is written back just as it was found.
import json { RawJson }
import ./engine { Engine }
import ./words

// Every stored engine begins with this. A name can't hold it, since a name's quotes are escaped.
const opening = `{"name"`

const most_recent = 5

// A piece of the stored text, and the engine that it holds if it can be read.
data Entry { text: Text, engine: Engine? }

pub type Row {
  entries: List<Entry>,

  // The text wasn't a list, and no engine was found in it.
  pub readonly is_illegible: Bool = false,
}

pub fn Row.read(text: Str) -> Row {
  // Reading it as a saved type has `stet check` stop a change that would make old rows unreadable.
  engines = json.decode_saved<List<Engine>>(text) catch _ { return read_damaged(text) }
  Row { entries: engines.map(entry_of) }
}

fn entry_of(engine: Engine) -> Entry { Entry { text: json.encode(engine), engine } }

fn read_damaged(text: Str) -> Row {
  if json.try_decode<List<RawJson>>(text) is some(items) {
    return Row { entries: items.map(item => read_entry(item.text())) }
  }

  entries = salvage(text.trim().trim_prefix("[").trim_suffix("]"))
  if text.is_empty() or entries.any(entry => entry.engine is not none) { return Row { entries } }
  Row { entries: [Entry { text, engine: none }], is_illegible: true }
}

fn read_entry(text: Str) -> Entry { Entry { text, engine: json.try_decode<Engine>(text) } }

// Picks the engines out of a list whose JSON is broken. Each stretch between them is one entry.
fn salvage(list: Str) -> List<Entry> {
  var entries = List<Entry>(), stretch = ""
  for at, part in list.split_text(opening) {
    piece = if at == 0 { "{part}" } else { "{opening}{part}" }
    if leading_engine(piece) is some(entry) {
      add_unreadable(edit entries, stretch.trim_suffix(","))
      stretch = piece[entry.text.size..].trim_prefix(",")
      entries.push(entry)
    } else {
      stretch.add(piece)
    }
  }

  add_unreadable(edit entries, stretch)
  entries
}

fn leading_engine(text: Str) -> Entry? {
  for at, byte in text.bytes {
    if byte != '}' { continue }
    entry = read_entry(text[..at + 1])
    if entry.engine is not none { return entry }
  }

  none
}

fn add_unreadable(edit entries: List<Entry>, text: Str) {
  if not text.trim().is_empty() { entries.push(Entry { text, engine: none }) }
}

pub fn Row.text(self) -> Text { "[{@entries.map(entry => entry.text).join(",")}]" }

pub fn Row.is_empty(self) -> Bool { @entries.is_empty() }

pub fn Row.has(self, engine: Engine) -> Bool { @entries.any(entry => entry.engine == engine) }

pub fn Row.engines(self) -> List<Engine> { @entries.filter_map(entry => entry.engine) }

// A stretch of broken JSON may have held several engines.
pub fn Row.unreadable_count(self) -> Int {
  @entries.filter(entry => entry.engine is none).sum(entry => max(entry.text.count(opening), 1))
}

// Engines that share a name are numbered, since adding one never replaces another.
pub fn label(engines: [Engine], at: Size) -> Text {
  title = words.title(engines[at].name)
  earlier = engines[..at].count(other => words.title(other.name) == title)
  if earlier == 0 { title } else { "{title} ({earlier + 1})" }
}

// Puts an engine at the end, unless it's already here.
pub fn Row.add(edit self, engine: Engine) {
  claim @has(engine)
  claim @entries.starts_with(old @entries)

  if not @has(engine) { @entries.push(entry_of(engine)) }
}

pub fn Row.remove(edit self, engine: Engine) {
  // That engine goes, and nothing else does, whether or not it can be read.
  claim not @has(engine)
  claim every entry in old @entries { entry.engine == engine or @entries.has(entry) }

  @entries.retain(entry => entry.engine != engine)
}

// Puts an engine at the front of a row that holds the latest five. The oldest makes room for it,
// unless that's the one to spare. What can't be read doesn't count toward the five.
pub fn Row.put_first(edit self, engine: Engine, spared: Engine) {
  claim @entries.first()?.engine == engine
  claim every entry in old @entries {
    if entry.engine is none or entry.engine == spared and spared != engine { @entries.has(entry) }
  }

  @remove(engine)
  while @engines().size >= most_recent {
    oldest = @engines().last_where(other => other != spared) else break
    @remove(oldest)
  }

  @entries.insert(0, entry_of(engine))
}
