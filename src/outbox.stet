// Holds answers until standard output takes them, so that a slow reader doesn't hold up lookups.
import io
import tasks

// While this much is waiting, no new forms are read. That keeps the outbox from growing forever.
const backlog_bytes = 64 << 10

const changed = tasks.Notify.new()

pub shared port Outbox = Pending { add, close, take_all, has_work, is_backed_up }

pub type Pending { text: Text = "", is_closed: Bool = false }

pub fn Pending.new() -> Pending { Pending {} }

pub fn Pending.add(edit self, line: Str) {
  @text.add("{line}\n")
  changed.wake_all()
}

pub fn Pending.close(edit self) {
  @is_closed = true
  changed.wake_all()
}

pub fn Pending.take_all(edit self) -> Text {
  changed.wake_all()
  replace(edit @text, "")
}

pub fn Pending.has_work(self) -> Bool { @is_closed or not @text.is_empty() }
pub fn Pending.is_backed_up(self) -> Bool { @text.size >= backlog_bytes }

// Returns false if the task is canceled first.
pub fn wait_for_room() -> Bool { changed.wait_until(forever, () => not Outbox.is_backed_up()) }

// Returns once the outbox is closed and empty.
pub fn write_all() {
  while changed.wait_until(forever, () => Outbox.has_work()) {
    text = Outbox.take_all()
    if text.is_empty() { return }
    io.write_stdout(text)
  }
}
