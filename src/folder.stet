// The edition's folder, which holds the work and its export.
import io
import ./edition { Edition }
import ./export
import ./transcription { Transcription }
import ./work { BrokenCopy, Work }

pub data Failure { message: LogLine }

fn work_path(folder: Path) -> Path { "{folder}/work.json" }
pub fn export_path(folder: Path) -> Path { "{folder}/export.txt" }

// Two editors in one folder would overwrite each other's changes.
pub fn lock(folder: Path, may_create: Bool) -> io.Lock {
  if may_create {
    io.make_folders(folder) catch e {
      fail Failure { message: "can't make the edition's folder: {e}" }
    }
  }

  io.lock("{folder}/", 0s) catch e {
    if e.reason is :busy {
      fail Failure { message: "that edition is already open somewhere else" }
    }

    fail Failure { message: "can't open the edition's folder: {e}" }
  }
}

// Returns none if the edition hasn't been started.
fn load(folder: Path, updates: [Transcription]) -> Work? {
  source = io.read(work_path(folder)) catch e {
    if e.reason is :missing { return none }
    fail Failure { message: "can't read the edition: {e}" }
  }

  Work.from_json(source, updates) catch e {
    if e is BrokenCopy(broken) { fail Failure { message: "{broken}" } }
    fail Failure { message: "the edition's work.json is damaged: {e}" }
  }
}

// Loads the edition or starts one, and adds these copies to it. It's saved if that may have
// changed it.
pub fn open(folder: Path, copies: [Transcription], may_replace: Bool) -> Work {
  saved = load(folder, updates: if may_replace { copies } else { [] })
  var work = saved else {
    Work(copies.first()
      else fail Failure { message: "that folder has no edition, so name the copies to start from" })
  }

  for witness in copies {
    work.add(witness, may_replace) catch e { fail Failure { message: "{e}" } }
  }

  if may_replace or saved != work {
    save(folder, work) catch e { fail Failure { message: "can't save the edition: {e}" } }
  }

  work
}

pub fn save(folder: Path, work: Work) { io.save(work_path(folder), work.to_json()) }

pub fn write_export(folder: Path, edition: Edition) {
  // What's published is just what has been read back and checked.
  claim before io.save(_, contents) {
    any export.document(_) returned checked { contents == checked.bytes }
  }

  io.save(export_path(folder), export.document(edition))
}
