// These tests run the real main on a simulated machine, with a terminal and a disk.
import extra/tui
import server/scenarios {
  HostProcess, becomes_true, power_loss, read_file, run_command, set_disk_fault, start_command,
  write_file,
}

fn screen(program: HostProcess) -> Text {
  var pane = tui.Pane.new(80, 24, 0)
  _ = pane.push(program.terminal_output().bytes)
  pane.frame(0).text()
}

// Types the keys, and waits for the screen to show the text.
fn press(program: HostProcess, keys: Str, expected: Str) {
  program.type_text(keys)
  expect becomes_true(2s, () => screen(program).contains(expected))
}

fn opened(arguments: Str) -> HostProcess {
  program = start_command(arguments, has_terminal: true)
  press(program, "", "Readings at the caret")
  program
}

fn quit(program: HostProcess) {
  program.type_text("q")
  expect program.wait_for_exit(2s) == 0
}

fn write_copies() {
  write_file("a.txt", "The poore want bread")
  write_file("b.txt", "The poor want [missing]")
}

fn saved_text() -> Text {
  work = Work.from_json(read_file("ed/work.json") else panic("it wasn't saved")) catch _ {
    panic("it's damaged")
  }

  work.text.words.join(" ")
}

fn expect_refused(arguments: Str, reason: Str) {
  result = run_command(arguments)
  expect result.exit_code == 1 and result.stderr.contains(reason)
}

test "an edition is started, edited, exported and taken up again" with scenarios {
  scenarios.run(main, autostart: false, () => {
    write_copies()
    first = opened("ed a.txt b.txt")
    press(first, "n2x", "Exported to ed/export.txt")
    quit(first)
    expect read_file("ed/export.txt")?.contains("poor ] poore (A)\n1     bread ] [missing] (B)")
      == true

    write_file("c.txt", "The poor want cake")
    second = opened("ed c.txt")
    press(second, "G", "bread ] [missing] (B) | cake (C)")
    expect screen(second).contains("The poor want bread")
    quit(second)
  })
}

test "a change is saved however the program is stopped" with scenarios {
  scenarios.run(main, autostart: false, () => {
    write_copies()
    program = opened("ed a.txt b.txt")
    press(program, "n2", "The poor want")
    match each(0..4) {
      0 => program.type_text("q")
      1 => program.type_text("\x03")
      2 => program.signal(:term)
      else => program.signal(:hup)
    }

    expect program.wait_for_exit(2s) is not none and saved_text() == "The poor want bread"
  })
}

test "Ctrl-C saves the text, and exits with 130" with scenarios {
  scenarios.run(main, autostart: false, () => {
    write_file("a.txt", "The poore walk.")
    write_file("b.txt", "The poor walk.")
    program = opened("ed a.txt b.txt")
    program.type_text("n2\x03")
    expect program.wait_for_exit(2s) == 130 and saved_text() == "The poor walk."
  })
}

test "what's shown as saved survives a power cut" with scenarios {
  scenarios.run(main, autostart: false, () => {
    write_copies()
    program = opened("ed a.txt b.txt")
    press(program, "n2", "Saved\n    1░ The poor want")
    power_loss()
    expect saved_text() == "The poor want bread"
  })
}

test "a failed save is shown, and tried again" with scenarios {
  scenarios.run(main, autostart: false, () => {
    write_copies()
    program = opened("ed a.txt b.txt")
    set_disk_fault(:full)
    press(program, "n2", "NOT SAVED")
    press(program, "x", "Not exported")
    expect saved_text() == "The poore want bread"

    set_disk_fault(:ok)
    press(program, "", "Saved")
    expect saved_text() == "The poor want bread"
    quit(program)
  })
}

test "a text that can't be saved is printed at the end" with scenarios {
  scenarios.run(main, autostart: false, () => {
    write_copies()
    program = opened("ed a.txt b.txt")
    set_disk_fault(:full)
    program.type_text("n2q")
    expect program.wait_for_exit(2s) == 1
    expect screen(program).contains("The poor want bread")
      and screen(program).contains("can't save")
  })
}

test "two editors can't have one edition open" with scenarios {
  scenarios.run(main, autostart: false, () => {
    write_copies()
    both = [
      start_command("ed a.txt", has_terminal: true),
      start_command("ed b.txt", has_terminal: true),
    ]
    expect becomes_true(2s, () => both.any(program => program.exit_code() == 1))
    (refused, running) = if both[0].exit_code() is none {
      (both[1], both[0])
    } else {
      (both[0], both[1])
    }

    expect screen(refused).contains("already open")
    press(running, "", "1 copy")
    quit(running)
  })
}

test "bad input is refused, and changes nothing" with scenarios {
  scenarios.run(main, autostart: false, () => {
    write_copies()
    write_file("broken.txt", "The\n[missing page")
    write_file("latin1.txt", [0xe9])
    write_file("other/a.txt", "Something else")
    expect_refused("ed", "can't open the edition's folder")
    expect_refused("other", "name the copies")
    expect_refused("a.txt b.txt", "a.txt")
    expect_refused("ed a.txt nowhere.txt", "nowhere.txt")
    expect_refused("ed a.txt broken.txt", "line 2")
    expect_refused("ed a.txt broken.txt", ` \[ `)
    expect_refused("ed latin1.txt", "UTF-8")
    expect_refused("ed a.txt other/a.txt", "two copies are named")
    expect read_file("ed/work.json") is none

    expect_refused("ed a.txt", "can't use the terminal")
    before = read_file("ed/work.json")
    write_file("ed/export.txt", "A copy")
    expect_refused("ed ed/export.txt", "where the export goes")
    expect_refused("ed b.txt other/a.txt", "--update")
    expect read_file("ed/work.json") == before

    write_file("ed/work.json", "shopping list")
    expect_refused("ed a.txt", "damaged")
    expect read_file("ed/work.json") == "shopping list"
  })
}

test "--update replaces a transcription, and leaves the text" with scenarios {
  scenarios.run(main, autostart: false, () => {
    write_copies()
    quit(opened("ed a.txt b.txt"))
    write_file("a.txt", "The poor want bread")
    program = opened("ed a.txt --update")
    press(program, "", "poore ] ed. | poor (A,B)")
    quit(program)
  })
}

test "an edition that was saved with half a mark is kept, and --update mends it" with scenarios {
  scenarios.run(main, autostart: false, () => {
    write_copies()
    saved = `{"paragraphs":["The poor want cake"],"copies":[`
      + `{"name":"b.txt","transcription":"The poor want [ missing"}]}`
    write_file("ed/work.json", saved)
    for arguments in ["ed", "ed b.txt", "ed a.txt --update"] {
      expect_refused(arguments, "b.txt: line 1: a [missing] mark needs both")
      expect read_file("ed/work.json") == saved
    }

    quit(opened("ed b.txt --update"))
    program = opened("ed")
    press(program, "", "cake ] ed. | [missing] (A)")
    quit(program)
  })
}

test "the pamphlet's own [missing] is adopted, saved and exported as a word" with scenarios {
  scenarios.run(main, autostart: false, () => {
    write_file("a.txt", "He sought it in vain.")
    write_file("b.txt", `He sought \[missing\] in vain.`)
    first = opened("ed a.txt b.txt")
    press(first, "n", `it ] \[missing] (B)`)
    press(first, "2", `\[missing] ] it (A)`)
    quit(first)

    second = opened("ed")
    press(second, "x", "Exported")
    expect screen(second).contains("1  He sought [missing] in vain.")
    expect read_file("ed/export.txt")?.contains("NOTES\n\n1     \\[missing] ] it (A)\n\n") == true
    quit(second)
  })
}

test "what the editor types has no escapes, even when it's opened again" with scenarios {
  scenarios.run(main, autostart: false, () => {
    write_file("a.txt", `this and\or \\[that\]`)
    first = opened("ed a.txt")
    press(first, "Ga\\[sic\\]\r", `\\[sic\] ] ed. | om. (A)`)
    quit(first)

    second = opened("ed")
    expect screen(second).contains(`1  this and\or \[that] \[sic\]`)
    expect screen(second).contains("1 note on this line")
    quit(second)
  })
}

fn exported(program: HostProcess) -> Text {
  press(program, "x", "Exported")
  read_file("ed/export.txt") else panic("it wasn't exported")
}

const sample_copies = embed "../sample/"
const readme: [u8] = embed "../README.md"

test "the keys of README.md's example give the export that it shows" with scenarios {
  scenarios.run(main, autostart: false, () => {
    for (name, source) in sample_copies { write_file("{name}", source) }
    program = opened("ed abbey.txt college.txt guildhall.txt")
    press(program, "n2/then\re\x7f\x7fan\rN\ts", "Paired aske = ask")
    rows = exported(program).cut_text("\nKEY").0.lines()
    indented = rows.map(row => if row.is_empty() { "" } else { "    {row}" })
    expect readme.contains(indented.join("\n"))
    quit(program)
  })
}

test "pairs are undone, redone and saved, and hold for a copy that's loaded later" with scenarios {
  scenarios.run(main, autostart: false, () => {
    text = "The poore walk far, and the Poore, we know, pay to day."
    write_file("a.txt", text)
    write_file("b.txt", "The poor walk far, and the poor we know, pay today.")
    write_file("c.txt", text.replace("poore", "pore"))
    first = opened("ed a.txt b.txt c.txt")
    press(first, "w\tsw\ts", "Paired to day = today")
    both = exported(first)
    expect both.contains("""
      NOTES

      1     poore ] pore (C)

      ACCIDENTALS

      1     poore ] poor (B)
      1     Poore, ] poor (B)
      1     to day. ] today. (B)

      SPELLINGS

      poore = poor
      to day = today

      COPIES
      """)

    press(first, "u", "2 notes   2 accidentals")
    undone = exported(first)
    expect undone.contains("to day. ] today. (B)\n\nACCIDENTALS")
      and undone.contains("SPELLINGS\n\npoore = poor\n\n")
    press(first, "r", "1 note   3 accidentals")
    quit(first)

    second = opened("ed")
    expect exported(second) == both
    quit(second)

    write_file("d.txt", text.replace("to day", "Today"))
    third = opened("ed d.txt")
    press(third, "", "4 copies   1 note   3 accidentals")
    press(third, "SGd", "2 notes   2 accidentals   Saved")
    power_loss()
    press(opened("ed"), "", "4 copies   2 notes   2 accidentals")
  })
}

test "pairs that can't be saved are printed at the end" with scenarios {
  scenarios.run(main, autostart: false, () => {
    write_copies()
    program = opened("ed a.txt b.txt")
    set_disk_fault(:full)
    press(program, "w\ts", "NOT SAVED")
    program.type_text("q")
    expect program.wait_for_exit(2s) == 1 and screen(program).contains("poore = poor")
  })
}

test "a new base is undone, redone and saved, and the copies stay as they were" with scenarios {
  scenarios.run(main, autostart: false, () => {
    text = "The poore walk to the Well, and pay a penny for it."
    write_file("a.txt", text)
    write_file("b.txt", "The poor walk to the well and pay a shilling.")
    write_file("c.txt", text.replace("poore", "poore folk"))
    first = opened("ed a.txt b.txt c.txt")
    copies = "{exported(first).cut_text("COPIES").1 else panic("they aren't listed")}"
    press(first, "bB\r", "to b.txt.")
    with_b = exported(first)
    expect with_b == """
      TEXT

         1  The poor walk to the well and pay a shilling.

      NOTES

      1     poor ] poore (A,C)
      1     poor ^ ] folk (C)
      1     shilling. ] penny for it. (A,C)

      ACCIDENTALS

      1     well ] Well, (A,C)

      COPIES{copies}
      """

    press(first, "bc\r", "Saved\n    1  The poore folk walk")
    expect saved_text() == text.replace("poore", "poore folk")
    press(first, "u", "1  The poor ^ walk")
    press(first, "u", "1  The poore ^ walk")
    press(first, "r", "1  The poor ^ walk")
    quit(first)

    second = opened("ed")
    expect exported(second) == with_b
    quit(second)
  })
}
