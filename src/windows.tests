// These tests run the real main in windows on a simulated machine, to see what the record keeps.
import json
import unix
import extra/tui
import server/scenarios { HostProcess, read_file, set_disk_fault, start_command, wait, write_file }
import ./main
import ./progress { Bests, Progress }

const up = "\x1b[A"
const right = "\x1b[C"
const home_record = "/home/ann/.keeper-remembers"
const unsaved_line = "keeper: your record couldn't be saved"
const twenty_fouls: List<Text> = List.filled(20, up.repeat(4))

// The ticket's W, which scores 16 against the Rookie.
const winning_game: List<Text> =
  List.filled_by(20, at => "{up} d{["v", "v", "c", "c", right][at % 5]} ")

// Runs a test on a simulated machine that has a home folder.
fn at_home(scene: fn()) {
  scenarios.run(
    main.main,
    autostart: false,
    settings: ["HOME=/home/ann"],
    files: [("/home/ann/other", "")],
    scene,
  )
}

// A run of the program on a terminal of its own.
type Window { process: HostProcess, pane: tui.Pane, bytes_shown: Size = 0 }

// Returns once the ladder is on show.
fn Window.new(arguments: Str = "") -> Window {
  process = start_command(arguments, has_terminal: true)
  var window = Window { process, pane: tui.Pane.new(80, 24, 0) }
  expect window.press("").contains("Teach him a habit")
  expect window.press(" ").contains("Choose a keeper")
  window
}

// Types the keys, waits, and returns the words that are then on the screen.
fn Window.press(edit self, keys: Str, pause: Duration = 100ms) -> Text {
  @process.type_text(keys)
  wait(pause)
  output = @process.terminal_output()
  _ = @pane.push(output.bytes[@bytes_shown..])
  @bytes_shown = output.size
  @pane.frame(0).text().words().list().join(" ")
}

// Plays these attempts and goes on from each. Returns what's then on the screen.
fn Window.play(edit self, attempts: [Text]) -> Text {
  for keys in attempts {
    _ = @press(keys, 950ms)
    @process.type_text(" ")
  }

  @press("")
}

fn Window.quit(self) {
  @process.type_text("q")
  expect @process.wait_for_exit(10s) == 0
}

// Waits for the program to end. Returns its exit code, and the words that it left on the terminal.
fn Window.ending(edit self) -> (Int?, Text) {
  code = @process.wait_for_exit(1m)
  (code, @press(""))
}

// Quits, and expects to be told that a game is lost.
fn Window.quit_unsaved(edit self, ending: Str) {
  @process.type_text("q")
  (code, said) = @ending()
  expect code == 1 and said.starts_with("{unsaved_line}{ending}")
}

fn ladder_at_next_start(arguments: Str = "") -> Text {
  var window = Window.new(arguments)
  ladder = window.press("")
  window.quit()
  ladder
}

test "quitting after nineteen shots leaves no file" with scenarios {
  at_home(() => {
    var window = Window.new()
    _ = window.press(" ")
    expect window.play(winning_game[..19]).contains("1 to go")
    window.quit()
    expect read_file(home_record) is none
  })
}

test "a game is saved as its last attempt ends, however the program is then stopped"
    with scenarios {
  set_time_limit(120s)  // Each run draws a whole game frame by frame.
  stop = each("q with the throw", "q in flight", "Ctrl-C", "kill", "landing")
  at_home(() => {
    var window = Window.new()
    _ = window.press(" ")
    _ = window.play(winning_game[..19])
    match stop {
      "q with the throw" => window.process.type_text("{winning_game[19]}q")
      "Ctrl-C" => window.process.type_text("{winning_game[19]}\x03")
      "landing" => expect window.press("{up} ", 1s).contains("LANDED")
      else => expect window.press(winning_game[19]).contains("1 to go")
    }

    if stop == "q in flight" { window.quit() }
    if stop is "kill" | "landing" { window.process.signal(:kill) }
    expect window.process.wait_for_exit(10s) is not none
    ladder = ladder_at_next_start()
    expect ladder.contains("The Rookie Best {if stop == "landing" { 15 } else { 16 }}")
    expect ladder.contains("> The Cat Not played") and ladder.contains("The Professor Locked")
  })
}

const all_open = `{"bests":{"rookie":14,"cat":14},"notebook":[]}`

test "the Professor has scouted a game from before a restart" with scenarios {
  at_home(() => {
    write_file("named", all_open)
    var first = Window.new("--record named")
    _ = first.press("{up}{up} ")
    _ = first.play(List.filled_by(20, at => "{up} d{["\x1b[D", right][at % 2]} "))
    first.quit()

    var second = Window.new("--record named")
    expect second.press(" ").count("↑ ← high left") == 4
    expect second.press("{up} f ", 1s)
      .contains("His read: after a shot high right, you go high left (4 of 4).")
    second.quit()
    expect read_file(home_record) is none
  })
}

test "a file that isn't a record is named and left alone" with scenarios {
  (arguments, name) = each(("--record greeting", "greeting"), ("", home_record))
  at_home(() => {
    write_file(name, "hello")
    ran = scenarios.run_command(arguments)
    expect ran.exit_code == 1 and ran.stderr.contains(name) and ran.stdout == ""
    expect read_file(name) == "hello"
  })
}

test "if saving fails the report says so, and the Cat can still be played" with scenarios {
  is_spoiled = each(false, true)
  at_home(() => {
    var window = Window.new(if is_spoiled { "" } else { "--record nowhere/record" })
    _ = window.press(" ")
    if is_spoiled { write_file(home_record, "hello") }
    report = window.play(winning_game)
    expect report.contains("The Cat is now open. Your record couldn't be saved.")
    expect window.press("\r").contains("The Rookie Best 16")
    screen = window.press(" ")
    expect screen.contains("The Cat") and screen.contains("20 to go")
    window.quit_unsaved(" to {if is_spoiled { home_record } else { "nowhere/record" }}: ")
    expect read_file(home_record) == if is_spoiled { "hello" } else { none }
  })
}

test "the next game saves what an earlier one couldn't" with scenarios {
  at_home(() => {
    var window = Window.new("--record later/record")
    _ = window.press(" ")
    expect window.play(winning_game).contains("couldn't be saved")
    write_file("later/other", "")
    _ = window.press("\r ")
    report = window.play(twenty_fouls)
    expect report.contains("FULL TIME") and not report.contains("couldn't be saved")
    window.quit()
    ladder = ladder_at_next_start("--record later/record")
    expect ladder.contains("The Rookie Best 16") and ladder.contains("The Cat Best 0")
  })
}

test "with no home folder the game can be played, but not saved" with scenarios {
  scenarios.run(main.main, autostart: false, () => {
    var window = Window.new()
    _ = window.press(" ")
    expect window.play(twenty_fouls).contains("Your record couldn't be saved.")
    window.quit_unsaved(": there's no home folder")
  })
}

test "a worse game in a second window doesn't lower the best" with scenarios {
  at_home(() => {
    var first = Window.new(), second = Window.new()
    _ = first.press(" ")
    _ = second.press(" ")
    report = first.play(winning_game)
    expect report.contains("You scored 16") and not report.contains("couldn't be saved")
    first.quit()
    expect not second.play(twenty_fouls).contains("is now open")
    second.quit()
    ladder = ladder_at_next_start()
    expect ladder.contains("The Rookie Best 16") and ladder.contains("The Cat Not played")
  })
}

test "a window that was already open sees another's best, and scouts its game" with scenarios {
  set_time_limit(120s)
  at_home(() => {
    write_file(home_record, all_open)
    var first = Window.new(), second = Window.new()
    _ = first.press("{up}{up} ")
    _ = first.play(winning_game)
    first.quit()
    if each(false, true) { expect second.press("x").contains("The Rookie Best 16") }
    expect second.press(" ").count("↑ ← low left") == 4
    second.quit()
  })
}

test "the Professor scouts a game that couldn't be saved, and not the file's older one"
    with scenarios {
  at_home(() => {
    write_file(home_record, all_open)
    var window = Window.new()
    _ = window.press("{up}{up} ")
    scenarios.main_host().edit_disk((edit disk) => disk.free_bytes = 0)
    expect window.play(winning_game).contains("couldn't be saved")
    expect window.press("\r").contains("The Rookie Best 16")
    expect window.press(" ").count("↑ ← low left") == 4
    window.quit_unsaved(" to {home_record}: ")
    expect read_file(home_record) == all_open
  })
}

// A window in which W has been played up to its last shot. It's shrunk while each result stays,
// since drawing those frames is most of what a game costs a test.
fn Window.before_last_shot(arguments: Str = "") -> Window {
  var window = Window.new(arguments)
  for keys in winning_game[..19] {
    window.process.type_text(" {keys}")
    wait(50ms)
    window.process.resize(1, 1)
    wait(950ms)
    window.process.resize(80, 24)
    wait(50ms)
  }

  expect window.press(" ").contains("1 to go")
  window
}

test "quitting on the last result says that the game couldn't be saved" with scenarios {
  set_time_limit(120s)
  (shot, key, code) = each((true, "q", 1), (true, "\x03", 130), (false, "q", 0))
  at_home(() => {
    var window = Window.before_last_shot("--record nowhere/record")
    if shot { expect window.press(winning_game[19], 1s).contains("GOAL!") }
    window.process.type_text(key)
    line = if shot { "{unsaved_line} to nowhere/record: no such file or folder" } else { "" }
    expect window.ending() == (code, line)
  })
}

test "quitting saves a game that couldn't be saved, and not the one after it" with scenarios {
  at_home(() => {
    var window = Window.before_last_shot("--record later/record")
    expect window.play([winning_game[19]]).contains("Your record couldn't be saved.")
    write_file("later/other", "")
    _ = window.press("\r ")
    screen = window.play([winning_game[0]])
    expect screen.contains("The Cat") and screen.contains("19 to go")
    window.process.type_text("q")
    expect window.ending() == (0, "")

    ladder = ladder_at_next_start("--record later/record")
    expect ladder.contains("The Rookie Best 16") and ladder.contains("The Cat Not played")
    expect ladder.contains("The Professor Locked")
  })
}

test "the last try leaves another file alone, and keeps a higher best" with scenarios {
  is_replaced = each(false, true)
  at_home(() => {
    var window = Window.before_last_shot()
    write_file(home_record, "hello\n")
    expect window.play([winning_game[19]]).contains("Your record couldn't be saved.")
    if is_replaced {
      write_file(home_record, `{"bests":{"rookie":18},"notebook":[]}`)
    }

    window.process.type_text("q")
    (code, said) = window.ending()
    if is_replaced {
      expect (code, said) == (0, "") and ladder_at_next_start().contains("The Rookie Best 18")
    } else {
      expect code == 1 and said.starts_with("{unsaved_line} to {home_record}: ")
      expect read_file(home_record) == "hello\n"
    }
  })
}

table WayOut | key: Str | signal: unix.SignalKind? | exit_code: Int {
  q          | "q"      | none                     | 0
  ctrl_c     | "\x03"   | none                     | 130
  hangup     | ""       | :hup                     | 129
  sigterm    | ""       | :term                    | 143
}

type Trouble = no_folder | other_file | full_disk | failing_disk
type Stage = in_flight | result | report | ladder | next_game

// Where the program is left changes from one trouble and way out to the next, to keep this short.
test "however I leave, a game that I finished is in my record, or I'm told that it isn't"
    with scenarios {
  set_time_limit(120s)
  (way, trouble, is_mended) = (each(WayOut.all), each(Trouble.all), each(false, true))
  stage = Stage.all[(Int(way) + Int(trouble)) % Stage.all.size]
  at_home(() => {
    if trouble is not :no_folder { write_file("kept/record", "") }
    var window = Window.before_last_shot("--record kept/record")
    match trouble {
      :no_folder => {}
      :other_file => write_file("kept/record", "hello")
      :full_disk => set_disk_fault(:full)
      :failing_disk => set_disk_fault(:error)
    }

    _ = window.press(winning_game[19], if stage is :in_flight { 100ms } else { 1s })
    for keys in [" ", "\r", " {up}"].first_items(max(Int(stage) - 1, 0)) { _ = window.press(keys) }
    if is_mended {
      set_disk_fault(:ok)
      write_file("kept/record", "")
    }

    before = read_file("kept/record")
    window.leave(way)
    (code, said) = window.ending()
    if is_mended {
      expect (code, said) == (way.exit_code, "")
      expect holds_winning_game("kept/record")
    } else {
      expect code == if way is :q { 1 } else { way.exit_code }
      expect said.starts_with("{unsaved_line} to kept/record: ") and said.count("keeper:") == 1
      expect read_file("kept/record") == before
    }
  })
}

test "no signal cuts a slow save short, be it the game's own or the last try" with scenarios {
  set_time_limit(120s)
  (way, is_last_try) = (each(WayOut.hangup, WayOut.sigterm), each(false, true))
  at_home(() => {
    var window = Window.before_last_shot("--record kept/record")
    if is_last_try { _ = window.press(winning_game[19]) }
    write_file("kept/other", "")
    set_disk_fault(:slow(8s))
    _ = window.press(if is_last_try { "q" } else { winning_game[19] })
    window.leave(way)
    expect window.ending().1 == "" and holds_winning_game("kept/record")
  })
}

test "with nothing unsaved, leaving writes nothing" with scenarios {
  way = each(WayOut.all)
  at_home(() => {
    var window = Window.before_last_shot()
    _ = window.press(winning_game[19])
    scenarios.remove_file(home_record)
    window.leave(way)
    expect window.ending() == (way.exit_code, "") and read_file(home_record) is none
  })
}

fn Window.leave(self, way: WayOut) {
  if way.signal is some(signal) { @process.signal(signal) } else { @process.type_text(way.key) }
}

// The file has W's score and its notebook, which ends high right, and no other game.
fn holds_winning_game(path: Str) -> Bool {
  saved = json.decode_saved<Progress>(read_file(path) else "") catch _ { return false }
  saved.bests == Bests { rookie: 16 }
    and saved.notebook.size == 8
    and saved.notebook[7].ending.height is :high
}

test "a Space during a slow save doesn't skip the last result, and Q still leaves the game saved"
    with scenarios {
  set_time_limit(120s)
  (keys, pause, result, goals) =
    each((winning_game[19], 200ms, "GOAL!", 16), ("{up} ", 1050ms, "LANDED WITH THE BALL!", 15))

  quits_at_once = each(false, true)
  at_home(() => {
    var window = Window.before_last_shot()
    set_disk_fault(:slow(500ms))  // A save has two syncs.
    _ = window.press(keys, pause)
    if not quits_at_once {
      expect window.press(" ", 1s).contains(result) and window.press("", 5s).contains(result)
      expect window.press(" ").contains("You scored {goals} of 20.")
    }

    window.quit()
    expect ladder_at_next_start().contains("The Rookie Best {goals}")
  })
}

test "however long its save takes, and whether or not it works, no early Space skips a result"
    with scenarios {
  set_time_limit(120s)
  (keys, until_end, result) = each(
    (winning_game[19], 0s, "GOAL!"),
    ("{up} ", 925ms, "LANDED WITH THE BALL!"),
    (up.repeat(4), 0s, "TOO MANY STEPS!"),
  )

  (saving_time, works) = (each(200ms, 900ms, 1m), each(true, false))
  at_home(() => {
    var window = Window.before_last_shot()

    // The save's first sync takes all of the time, and its second decides whether it works. Space
    // is pressed again and again, until just short of 900 ms after that.
    set_disk_fault(:slow(saving_time))
    _ = window.press(keys, until_end)
    window.mash_space(saving_time / 2)
    set_disk_fault(if works { :ok } else { :error })
    window.mash_space(saving_time / 2)
    window.mash_space(880ms)
    expect window.press("", 50ms).contains(result) and window.press("").contains("Space go on")

    report = window.press(" ")
    expect report.contains("FULL TIME") and report.contains("couldn't be saved") == not works
  })
}

// Presses Space eleven times, of which the first is now and the last is after `time`.
fn Window.mash_space(self, time: Duration) {
  for _ in 0..10 {
    @process.type_text(" ")
    wait(time / 10)
  }

  @process.type_text(" ")
}
