import system { FakeDisk }
import ./prose { Prose }
import ./samples

with Fs, Disk, FileInfo, FileControl = FakeDisk.new()

fn work_on(text: Str) -> Work {
  Work { text: Prose.parse(text), witnesses: samples.witnesses(["The poore want [missing]"]) }
}

test "a power cut during a save leaves the old text or the new one" {
  (before, after) = (work_on("The poore want"), work_on("The poor want bread"))
  io.make_folders("ed")
  save("ed", before)

  Disk.power_loss_after = each(0..10)
  is_saved = {
    save("ed", after)
    true
  } catch _ {
    false
  }

  Disk.restart(each(0..10))

  found = open("ed", [], may_replace: false)
  expect found == after or (found == before and not is_saved)
}

test "an edition that can't be read isn't taken for a new one" {
  work = work_on("The poor want bread")
  io.make_folders("ed")
  save("ed", work)

  Fs.read.answer_next(:failed(:denied))
  expect open("ed", [Transcription.parse("b.txt", "Another")], may_replace: true) fails Failure {
    ..,
  }

  expect open("ed", [], may_replace: false) == work
}

test "a copy that can't be saved is refused, and the edition is left as it was" {
  work = work_on("The poor want bread")
  io.make_folders("ed")
  save("ed", work)

  Fs.free_bytes = 0
  expect open("ed", [Transcription.parse("b.txt", "Another")], may_replace: false) fails Failure {
    ..,
  }

  expect open("ed", [], may_replace: false) == work
}
