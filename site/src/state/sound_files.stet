// Keeps recordings' files in the browser, apart from the shot and from the room that it has.
import storage
import ./decoding { Unusable }
import ./project
import ./saving

const prefix = "recording/"

// After a crash, the latest shot comes back a moment after the page opens, and its file has to last
// until then. This also lets a quick Undo find its file still on the disk.
const wait_before_tidying = 30s

// Every file that this tab has had, since Undo may want one that's been tidied away.
var in_memory = Map<Text, File>()
var unkept = Set<Text>()

// This counts the times that a file may have come or gone.
pub var changes = 0

pub live has_failed = project.recording_id is some(id) and @unkept.has(id)

live _other_tabs = storage.watch(prefix, on.outside_change: @changes += 1)

// The file goes in before the shot names it, so a reload or another tab never finds it missing.
pub fn keep(id: Text, file: File) {
  @in_memory[id] = file
  await store(id, file)
  @changes += 1
}

pub fn fetch(id: Text) -> File {
  if @in_memory.get(id) is some(file) { return file }
  file = match await Storage.get_file("{prefix}{id}") {
    :found(stored) => await decoding.copy_of(stored)
    :missing => fail Unusable.lost
    :failed(_) => fail Unusable.out_of_reach
  }

  @in_memory[id] = file
  file
}

pub fn bytes_of(id: Text) -> List<u8>? {
  file = await fetch(id) catch _ { return none }
  await Files.read_bytes(file)
}

// A tab whose shot isn't saved can't tell which files are needed.
task keep_just_the_shots_file {
  run while not saving.has_failed
  restart on project.recording_id, @changes

  await put_back()
  await sleep(wait_before_tidying)
  await tidy()

  // There may be room now, if there wasn't before.
  await put_back()
}

fn put_back() {
  id = project.recording_id else return
  file = copy @in_memory.get(id) else return
  if await Storage.get_file("{prefix}{id}") is :found(_) { return @unkept.swap_remove(id) }
  await store(id, file)
}

fn tidy() {
  for (key, _) in (await Storage.files(prefix)) else [] {
    if not saving.may_have_recording(key[prefix.size..]) { _ = await Storage.set_file(key, none) }
  }
}

fn store(id: Text, file: File) {
  if await Storage.set_file("{prefix}{id}", file) {
    @unkept.swap_remove(id)
  } else {
    @unkept.add(id)
  }
}
