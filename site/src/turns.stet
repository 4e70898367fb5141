// Lets the tabs of a browser take turns at a saved text, so that none undoes another's change.
//
// A lock isn't enough, since each tab reads its own copy of the text, which may not yet have the
// last turn's change. But every tab reads the same files. So a file lists the texts that have
// lately been replaced, and a tab whose copy is one of those waits for the newer one.
import browser
import codec
import sha256 { sha256 }

// This is more than a tab can fall behind by.
const remembered_texts = 32

// The newer text never comes if the browser was killed before it wrote that to disk.
const longest_wait = 3s

pub fn take_turn(key: Str, work: fn()) {
  // A browser has no locks for a page that's served by plain http, and refuses them if storage is
  // blocked.
  if not navigator.supports("locks") { return await work_on_newest(key, work) }
  _ = await navigator.locks.request(key, _ => await work_on_newest(key, work)) catch _ {
    await work_on_newest(key, work)
  }
}

fn work_on_newest(key: Str, work: fn()) {
  file_key = "{key}.replaced-texts"
  replaced = await lines_of(file_key)
  _ = await race(
    () => await sleep(longest_wait),
    () => {
      while replaced.has(digest_of(key)) { await Window.wait_for(["storage"]) }
    },
  )

  before = digest_of(key)
  await work()
  after = digest_of(key)
  latest = (replaced + [before]).filter(digest => digest != after)
  if latest == replaced { return }

  // If this fails, the turns still have the lock.
  text = latest[max(latest.size - remembered_texts, 0)..].join("\n")
  _ = await Storage.set_file(file_key, File([text], file_key))
}

fn lines_of(file_key: Str) -> List<Text> {
  :found(file) = await Storage.get_file(file_key) else return []
  text = await Files.read_text(file) else return []
  text.lines().map(line => Text(line))
}

fn digest_of(key: Str) -> Text { codec.hex(sha256(Storage.get(:local, key) else "")) }
