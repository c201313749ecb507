// What the browser keeps for the page. Each thing is one file, so a write that fails leaves what
// was there before. A file is named for the time of the change that it holds.
import browser

// The keys that the browser has refused, and that are still being tried.
var refused = Set<Text>()

// Whether the browser has refused something that was only tried once, and has kept nothing since.
var was_last_write_refused = false

pub live is_failing = @was_last_write_refused or not @refused.is_empty()

// Tries once, and returns whether the contents were kept.
pub fn add(key: Str, contents: [u8]) -> Bool {
  is_kept = await write(key, contents, Clock.now())
  if not is_kept { @was_last_write_refused = true }
  is_kept
}

// Goes on trying until the contents are kept, or a later change to the same key has been.
pub action put(key: Text, contents: List<u8>, changed_at: Moment) {
  restart if running for key

  while not await has_later(key, changed_at) and not await write(key, contents, changed_at) {
    _ = @refused.add(key)
    await sleep(1s)
  }

  _ = @refused.swap_remove(key)
}

fn write(key: Str, contents: [u8], changed_at: Moment) -> Bool {
  file = Files.from_bytes("{changed_at.ms()}", "text/plain", contents)
  is_kept = await Storage.set_file(key, file)
  if is_kept { @was_last_write_refused = false }
  is_kept
}

pub fn erase(key: Str) -> Bool { await Storage.set_file(key, none) }

// Does the work while no other tab is doing any by way of this. A browser that gives no turns has
// usually refused its storage too, and the work will find that out.
pub fn in_turn(work: fn()) {
  if not navigator.supports("locks") { return await work() }
  _ = await navigator.locks.request("vault", _ => await work()) catch _ { return await work() }
}

// Whether another tab has kept a later change.
fn has_later(key: Str, changed_at: Moment) -> Bool {
  :found(file) = await Storage.get_file(key) else return false
  theirs = Files.name(file).to_int() else return false
  is_later(theirs, changed_at.ms(), Clock.now().ms())
}

// A time in the future means that the clock has been set back, and mustn't hold up today's work.
fn is_later(theirs: Int, ours: Int, now: Int) -> Bool { ours < theirs <= now }

expect [4, 5, 6, 7, 8].filter(theirs => is_later(theirs, 5, 7)) == [6, 7]

pub type Reading = found(List<u8>) | missing | unreadable

pub fn read(key: Str) -> Reading {
  match await Storage.get_file(key) {
    :found(file) => :found(await Files.read_bytes(file) else return :unreadable)
    :missing => :missing
    :failed(_) => :unreadable
  }
}

pub fn lacks(key: Str) -> Bool { await Storage.get_file(key) is :missing }

// What follows this prefix in each key that has it, or none if the browser won't say.
pub fn names_in(folder: Str) -> List<Text>? {
  (try await Storage.files(folder)).map(((key, _)) => "{key[folder.size..]}")
}

// A piece's file is kept under a line that says more about it.
pub fn labeled(label: Str, file: Str) -> List<u8> { concat([label, "\n", file]) }

// Both are empty if nothing was read.
pub fn Reading.label_and_rest(self) -> (Text, Text) {
  :found(contents) = self else return ("", "")
  (label, rest) = contents.cut('\n')
  (label.utf8_lossy(), (rest else []).utf8_lossy())
}
