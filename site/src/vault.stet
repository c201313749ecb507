// What the browser keeps for the page. Each thing is one file, so a write that fails leaves what
// was there before. A file is named for the time of the change that it holds.

// The keys that the browser has refused, and that are still being tried.
var refused = Set<Text>()

pub live is_failing = not @refused.is_empty()

// Goes on trying until the text is kept, or a later change to the same key has taken its place.
pub action put(key: Text, text: Text, changed_at: Moment) {
  restart if running for key

  while not await has_later(key, changed_at) and not await write(key, text, changed_at) {
    _ = @refused.add(key)
    await sleep(1s)
  }

  _ = @refused.swap_remove(key)
}

fn write(key: Str, text: Str, changed_at: Moment) -> Bool {
  await Storage.set_file(key, Files.from_bytes("{changed_at.ms()}", "text/plain", text))
}

// Whether another tab has kept a later change.
fn has_later(key: Str, changed_at: Moment) -> Bool {
  :found(file) = await Storage.get_file(key) else return false
  theirs = Files.name(file).to_int() else return false
  is_later(theirs, changed_at.ms(), Clock.now().ms())
}

// A time in the future means that the clock has been set back, and mustn't hold up today's work.
fn is_later(theirs: Int, ours: Int, now: Int) -> Bool { ours < theirs <= now }

expect [4, 5, 6, 7, 8].filter(theirs => is_later(theirs, 5, 7)) == [6, 7]

pub type Reading = found(Text) | missing | unreadable

pub fn read(key: Str) -> Reading {
  match await Storage.get_file(key) {
    :found(file) => :found(await Files.read_text(file) else return :unreadable)
    :missing => :missing
    :failed(_) => :unreadable
  }
}
