// Keeps the outbox in one file, which is replaced whole at each save.
import error
import io
import json
import settings
import ./outbox { Outbox }

// The right to change the saved outbox. One run has it at a time.
pub type Storage { folder: Path, lock: io.Lock }

fn configured_folder() -> Path {
  settings.path("OUTBOX_DIR")
    else settings.path("XDG_DATA_HOME/outbox")
    else settings.path("HOME/.local/share/outbox")
    else fail settings.invalid("OUTBOX_DIR", "it isn't set, and nor is HOME")
}

fn load_from(folder: Path) -> Outbox {
  claim if succeeds { result.is_consistent() }

  saved = io.read("{folder}/outbox.json") catch io.Error { reason: :missing, .. } {
    return Outbox()
  }

  box = json.decode_saved<Outbox>(saved) catch e { fail error.other("outbox.json is damaged: {e}") }
  if not box.is_sound() {
    fail error.other("outbox.json is damaged: its tasks don't fit together")
  }

  box
}

// Reads the outbox without waiting for other runs.
pub fn peek() -> Outbox { load_from(configured_folder()) }

pub fn open() -> Storage {
  folder = configured_folder()
  io.make_private_folders(folder)
  Storage { folder, lock: io.lock("{folder}/") }
}

pub fn Storage.load(self) -> Outbox { load_from(@folder) }

pub fn Storage.save(self, box: Outbox) {
  claim before io.save(_, _, _) { box.is_consistent() }

  if not box.is_sound() {
    panic("an outbox that couldn't be loaded again was about to be saved")
  }

  io.save("{@folder}/outbox.json", json.encode(box))
}

pub fn update<T, E>(change: fn(edit Outbox) -> T fails E) -> T {
  storage = open()
  var box = storage.load()
  answer = change(edit box)
  storage.save(box)
  answer
}
