// The folio as the browser stores it, for every tab. Each sheet is a file of its own, which is
// written once, so nothing that happens to one can touch another.
import browser
import page
import storage
import widgets/dialog
import ./folio { Folio, Kept, Leaf }
import ./input
import ./mold { Pulled }

const prefix = "folio/"

// This is none until it has been read, and if the browser won't let it be.
pub var contents: Folio? = none
pub var is_refused = false

// What went wrong, for as long as the page should say so.
pub var notice: Text? = none

// The keys of the copies that have been made since the page opened, by their sheets' numbers.
var copies = Map<Int, Text>()

live other_tabs = storage.watch(prefix, on.outside_change: refresh())

pub fn has_copy_of(number: Int) -> Bool {
  @contents?.has(@copies.get(number) else return false) == true
}

// Tabs take turns, or two could each find room for a twelfth sheet. A browser that refuses the lock
// refuses all storage.
pub fn in_turn(work: fn()) -> Bool {
  _ = await navigator.locks.request(prefix, _ => await work()) catch _ { return false }
  true
}

// A sheet that can't be read is left out, and its file is left alone.
fn read() -> Folio? {
  var found = List<Kept>()
  for (key, file) in try await Storage.files(prefix) {
    leaf = Leaf.from_bytes(await Files.read_bytes(file) else continue) else continue
    found.push(Kept { key, leaf: Frozen.of(leaf) })
  }

  Folio.of(found)
}

fn read_again() { _ = await in_turn(() => @contents = await read()) }

// A tab that was asleep may not have heard of another's changes.
task refresh_when_opened {
  run while input.is_folio_open

  dismiss_notice()
  refresh()
}

pub action refresh() {
  queue if running

  await read_again()
  @is_refused = @contents is none
}

pub action keep(number: Int, sheet: Pulled) {
  queue if running

  dismiss_notice()
  if not await in_turn(() => await add_copy(number, sheet)) { say_refused(number) }
}

pub fn add_copy(number: Int, sheet: Pulled) {
  // It removes nothing, stores only if there's room, and calls a sheet kept only once it's stored.
  claim before Storage.set_file(_, file) { file is not none }
  claim before Storage.set_file(_, _) { last Folio.next_serial returned some(_) }
  claim before call_kept(_, key) { Storage.set_file(key, _) returned true }

  before = await read() else return say_refused(number)
  @contents = before
  if has_copy_of(number) { return }
  serial = before.next_serial() else return say("The folio is full. Discard a sheet to make room.")
  (key, leaf) = ("{prefix}{page.uuid()}", Leaf { serial, sheet })
  file = Files.from_bytes("sheet", "application/octet-stream", leaf.to_bytes())
  if not await Storage.set_file(key, file) { return say_refused(number) }
  @contents = Folio.of(before.sheets + [Kept { key, leaf: Frozen.of(leaf) }])
  call_kept(number, key)
}

fn call_kept(number: Int, key: Text) { @copies[number] = key }

pub action discard(key: Text) {
  skip if running

  is_sure = await dialog.confirm(
    "Discard this sheet?",
    detail: "It will be gone from the folio for good.",
    accept: "Yes, discard it",
    decline: "No",
    is_destructive: true,
  )

  if not is_sure { return }
  if not await remove(key) { return say("The browser wouldn't discard this sheet.") }
  input.open_folio()
  input.ask(:give_up(key))
}

pub fn remove(key: Str) -> Bool {
  claim before Storage.set_file(removed, _) { removed == key }

  if not await Storage.set_file(key, none) { return false }
  await read_again()
  true
}

fn say_refused(number: Int) {
  say("Sheet {number} couldn't be kept. The browser won't store it.")
}

action say(words: Text) {
  restart if running

  @notice = words
  await sleep(10s)
  @notice = none
}

fn dismiss_notice() { @notice = none }
