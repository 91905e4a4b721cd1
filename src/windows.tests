// These tests run the real main in windows on a simulated machine, to see what the record keeps.
import json
import unix
import extra/tui
import server/scenarios { HostProcess, read_file, set_disk_fault, start_command, wait, write_file }
import ./main
import ./progress { Bests, Progress }
import ./screen_text { columns, without_layout }
import ./typing { four_steps, left, right, up, winning_game }

const home_record = "/home/ann/.keeper-remembers"
const all_open_record = `{"bests":{"rookie":14,"cat":14},"notebook":[]}`
const unsaved_line = "keeper: your record couldn't be saved"
const twenty_fouls: List<Text> = List.filled(20, four_steps)

// A way to end the program, by a key or else a signal, and its exit code if nothing is unsaved.
table WayOut | key: Str | signal: unix.SignalKind? | exit_code: Int {
  q          | "q"      | none                     | 0
  ctrl_c     | "\x03"   | none                     | 130
  hangup     | ""       | :hup                     | 129
  sigterm    | ""       | :term                    | 143
  kill       | ""       | :kill                    | 137
}

// These let the program put the terminal back, and make its last try.
const orderly_ways: List<WayOut> = WayOut.all.filter(way => way is not :kill)

// How the twentieth attempt stands as the program is stopped.
type LastAttempt = just_thrown | in_flight | landed

// Why a save fails, and how far the player has got since the last throw.
type Trouble = no_folder | other_file | full_disk | failing_disk
type Stage = in_flight | result | report | ladder | next_game

// Runs a test on a simulated machine that has a home folder.
fn at_home(scene: fn()) {
  scenarios.run(
    main.main,
    autostart: false,
    settings: ["HOME=/home/ann"],
    files: [("/home/ann/other", "")],
    scene,
  )
}

// A run of the program on a terminal of its own.
type Window { process: HostProcess, pane: tui.Pane, bytes_shown: Size = 0 }

fn Window.at_ladder(arguments: Str = "") -> Window {
  process = start_command(arguments, has_terminal: true)
  var window = Window { process, pane: tui.Pane.new(80, 24, 0) }
  expect window.press("").contains("Teach him a habit")
  expect window.press(" ").contains("Choose a keeper")
  window
}

// A window that has begun a game against the hardest keeper who's open.
fn Window.in_game(arguments: Str = "") -> Window {
  var window = Window.at_ladder(arguments)
  expect window.press(" ").contains("Take your first step")
  window
}

// A window that has played `winning_game` up to its last shot. It's shrunk while each result stays,
// since drawing those frames is most of what a game costs a test.
fn Window.before_last_shot(arguments: Str = "") -> Window {
  var window = Window.at_ladder(arguments)
  for keys in winning_game[..19] {
    window.process.type_text(" {keys}")
    wait(50ms)
    window.process.resize(1, 1)
    wait(950ms)
    window.process.resize(80, 24)
    wait(50ms)
  }

  expect window.press(" ").contains("1 to go")
  window
}

// Types the keys, waits, and returns the words that are then on the screen.
fn Window.press(edit self, keys: Str, pause: Duration = 100ms) -> Text {
  @process.type_text(keys)
  wait(pause)
  output = @process.terminal_output()
  _ = @pane.push(output.bytes[@bytes_shown..])
  @bytes_shown = output.size
  without_layout(@pane.frame(0).text())
}

// Plays these attempts and goes on from each. Returns what's then on the screen.
fn Window.play(edit self, attempts: [Text]) -> Text {
  for keys in attempts {
    _ = @press(keys, 950ms)
    @process.type_text(" ")
  }

  @press("")
}

// Presses Space eleven times, of which the first is now and the last is after `time`.
fn Window.mash_space(self, time: Duration) {
  for _ in 0..10 {
    @process.type_text(" ")
    wait(time / 10)
  }

  @process.type_text(" ")
}

// Ends the program straight after `last_keys`. Returns its exit code, which is none if it outlasts
// `patience`, and the words that it left on the terminal.
fn Window.leave(
  edit self,
  way: WayOut,
  last_keys: Str = "",
  patience: Duration = 10s,
) -> (Int?, Text) {
  @process.type_text("{last_keys}{way.key}")
  if way.signal is some(signal) { @process.signal(signal) }
  code = @process.wait_for_exit(patience)
  (code, @press(""))
}

fn ladder_at_next_start(arguments: Str = "") -> Text {
  var window = Window.at_ladder(arguments)
  ladder = window.press("")
  expect window.leave(:q) == (0, "")
  ladder
}

fn saved_in(path: Str) -> Progress? {
  json.decode_saved<Progress>(try read_file(path)) catch _ { none }
}

// The file has the score of `winning_game`, its notebook, which ends high right, and no other game.
fn holds_winning_game(path: Str) -> Bool {
  saved = saved_in(path) else return false
  saved.bests == Bests { rookie: 16 }
    and saved.notebook.size == 8
    and saved.notebook[7].ending.height is :high
}

test "--help lists the one option, and a wrong command line exits with 2" with scenarios {
  at_home(() => {
    help = scenarios.run_command("--help")
    expect help.exit_code == 0 and help.stdout.contains("--record FILE")
    bogus = scenarios.run_command("--bogus")
    expect bogus.exit_code == 2 and bogus.stderr == "keeper: unknown option --bogus (see --help)\n"
    expect scenarios.run_command("--record").exit_code == 2
  })
}

test "a report in a window that's too small ignores Enter, but not Q" with scenarios {
  at_home(() => {
    var window = Window.before_last_shot()
    _ = window.play([winning_game[19]])
    window.process.resize(79, 24)
    expect window.press("").contains("at least 80 by 24")
    _ = window.press("\r")
    window.process.resize(80, 24)
    expect window.press("").contains("FULL TIME. You scored 16 of 20.")

    window.process.resize(79, 24)
    expect window.press("").contains("at least 80 by 24")
    expect window.leave(:q) == (0, "")
  })
}

test "quitting after nineteen shots leaves no file" with scenarios {
  at_home(() => {
    var window = Window.in_game()
    expect window.play(winning_game[..19]).contains("1 to go")
    expect window.leave(:q) == (0, "")
    expect read_file(home_record) is none
  })
}

test "a game is saved as its last attempt ends, however the program is then stopped"
    with scenarios {
  set_time_limit(120s)  // Each run draws a whole game frame by frame.
  (way, moment) = each(
    (WayOut.q, LastAttempt.just_thrown),
    (:q, :in_flight),
    (:ctrl_c, :just_thrown),
    (:kill, :in_flight),
    (:kill, :landed),
  )

  at_home(() => {
    var window = Window.in_game()
    _ = window.play(winning_game[..19])
    match moment {
      :just_thrown => {}
      :in_flight => expect window.press(winning_game[19]).contains("1 to go")
      :landed => expect window.press("{up} ", 1s).contains("LANDED")
    }

    last_keys = if moment is :just_thrown { winning_game[19] } else { "" }
    expect window.leave(way, last_keys).0 == way.exit_code
    ladder = ladder_at_next_start()
    expect ladder.contains("The Rookie Best {if moment is :landed { 15 } else { 16 }}")
    expect ladder.contains("> The Cat Not played") and ladder.contains("The Professor Locked")
  })
}

test "the Professor has scouted a game from before a restart" with scenarios {
  at_home(() => {
    write_file("named", all_open_record)
    var first = Window.at_ladder("--record named")
    _ = first.press("{up}{up} ")
    _ = first.play(List.filled_by(20, at => "{up} d{[left, right][at % 2]} "))
    expect first.leave(:q) == (0, "")

    var second = Window.at_ladder("--record named")
    expect second.press(" ").count("↑ ← high left") == 4
    expect second.press("{up} f ", 1s)
      .contains("His read: after a shot high right, you go high left (4 of 4).")
    expect second.leave(:q) == (0, "")
    expect read_file(home_record) is none
  })
}

test "twenty fouls against the Professor leave the notebook as it was" with scenarios {
  set_time_limit(120s)
  at_home(() => {
    write_file(home_record, all_open_record)
    var first = Window.at_ladder()
    _ = first.press("{up}{up} ")
    _ = first.play(winning_game)
    expect first.press("\r ").contains("The Professor")
    _ = first.play(twenty_fouls)
    expect first.leave(:q) == (0, "")
    expect saved_in(home_record)?.bests == Bests { rookie: 16, cat: 14, professor: 0 }

    second = Window.in_game()
    screen = second.pane.frame(0).text()
    expect screen.lines()[4..12].map(line => columns(line, 69, 80)).join(", ")
      == "low left, low left, high right, low right, low right, low left, low left, high right"
  })
}

test "a record that's deleted between games comes back with both of them" with scenarios {
  set_time_limit(120s)
  at_home(() => {
    var window = Window.before_last_shot()
    expect window.play([winning_game[19]]).contains("FULL TIME")
    scenarios.remove_file(home_record)
    ladder = window.press("\r")
    expect ladder.contains("The Rookie Best 16") and ladder.contains("> The Cat Not played")

    _ = window.press(" ")
    _ = window.play(twenty_fouls)
    expect saved_in(home_record)?.bests == Bests { rookie: 16, cat: 0 }
    expect window.leave(:q) == (0, "")
  })
}

test "a file that isn't a record is named and left alone" with scenarios {
  (arguments, name) = each(("--record greeting", "greeting"), ("", home_record))
  at_home(() => {
    write_file(name, "hello")
    ran = scenarios.run_command(arguments)
    expect ran.exit_code == 1 and ran.stderr.contains(name) and ran.stdout == ""
    expect read_file(name) == "hello"
  })
}

test "if saving fails the report says so, and the Cat can still be played" with scenarios {
  is_spoiled = each(false, true)
  at_home(() => {
    var window = Window.in_game(if is_spoiled { "" } else { "--record nowhere/record" })
    if is_spoiled { write_file(home_record, "hello") }
    report = window.play(winning_game)
    expect report.contains("The Cat is now open. Your record couldn't be saved.")
    expect window.press("\r").contains("The Rookie Best 16")
    screen = window.press(" ")
    expect screen.contains("The Cat") and screen.contains("20 to go")
    (code, said) = window.leave(:q)
    expect code == 1
      and said.starts_with(
        "{unsaved_line} to {if is_spoiled { home_record } else { "nowhere/record" }}: "
      )
    expect read_file(home_record) == if is_spoiled { "hello" } else { none }
  })
}

test "the next game saves what an earlier one couldn't" with scenarios {
  at_home(() => {
    var window = Window.in_game("--record later/record")
    expect window.play(winning_game).contains("couldn't be saved")
    write_file("later/other", "")
    _ = window.press("\r ")
    report = window.play(twenty_fouls)
    expect report.contains("FULL TIME") and not report.contains("couldn't be saved")
    expect window.leave(:q) == (0, "")
    ladder = ladder_at_next_start("--record later/record")
    expect ladder.contains("The Rookie Best 16") and ladder.contains("The Cat Best 0")
  })
}

test "with no home folder the game can be played, but not saved" with scenarios {
  scenarios.run(main.main, autostart: false, () => {
    var window = Window.in_game()
    expect window.play(twenty_fouls).contains("Your record couldn't be saved.")
    (code, said) = window.leave(:q)
    expect code == 1 and said.starts_with("{unsaved_line}: there's no home folder")
  })
}

test "a worse game in a second window doesn't lower the best" with scenarios {
  at_home(() => {
    var first = Window.in_game(), second = Window.in_game()
    report = first.play(winning_game)
    expect report.contains("You scored 16") and not report.contains("couldn't be saved")
    expect first.leave(:q) == (0, "")
    expect not second.play(twenty_fouls).contains("is now open")
    expect second.leave(:q) == (0, "")
    ladder = ladder_at_next_start()
    expect ladder.contains("The Rookie Best 16") and ladder.contains("The Cat Not played")
  })
}

test "a window that was already open sees another's best, and scouts its game" with scenarios {
  set_time_limit(120s)
  at_home(() => {
    write_file(home_record, all_open_record)
    var first = Window.at_ladder(), second = Window.at_ladder()
    _ = first.press("{up}{up} ")
    _ = first.play(winning_game)
    expect first.leave(:q) == (0, "")
    if each(false, true) { expect second.press("x").contains("The Rookie Best 16") }
    expect second.press(" ").count("↑ ← low left") == 4
    expect second.leave(:q) == (0, "")
  })
}

test "the Professor scouts a game that couldn't be saved, and not the file's older one"
    with scenarios {
  at_home(() => {
    write_file(home_record, all_open_record)
    var window = Window.at_ladder()
    _ = window.press("{up}{up} ")
    scenarios.main_host().edit_disk((edit disk) => disk.free_bytes = 0)
    expect window.play(winning_game).contains("couldn't be saved")
    expect window.press("\r").contains("The Rookie Best 16")
    expect window.press(" ").count("↑ ← low left") == 4
    (code, said) = window.leave(:q)
    expect code == 1 and said.starts_with("{unsaved_line} to {home_record}: ")
    expect read_file(home_record) == all_open_record
  })
}

test "quitting on the last result says that the game couldn't be saved" with scenarios {
  set_time_limit(120s)
  (shot, way, code) = each((true, WayOut.q, 1), (true, WayOut.ctrl_c, 130), (false, WayOut.q, 0))
  at_home(() => {
    var window = Window.before_last_shot("--record nowhere/record")
    if shot { expect window.press(winning_game[19], 1s).contains("GOAL!") }
    line = if shot { "{unsaved_line} to nowhere/record: no such file or folder" } else { "" }
    expect window.leave(way) == (code, line)
  })
}

test "quitting saves a game that couldn't be saved, and not the one after it" with scenarios {
  at_home(() => {
    var window = Window.before_last_shot("--record later/record")
    expect window.play([winning_game[19]]).contains("Your record couldn't be saved.")
    write_file("later/other", "")
    _ = window.press("\r ")
    screen = window.play([winning_game[0]])
    expect screen.contains("The Cat") and screen.contains("19 to go")
    expect window.leave(:q) == (0, "")

    ladder = ladder_at_next_start("--record later/record")
    expect ladder.contains("The Rookie Best 16") and ladder.contains("The Cat Not played")
    expect ladder.contains("The Professor Locked")
  })
}

test "the last try leaves another file alone, and keeps a higher best" with scenarios {
  is_replaced = each(false, true)
  at_home(() => {
    var window = Window.before_last_shot()
    write_file(home_record, "hello\n")
    expect window.play([winning_game[19]]).contains("Your record couldn't be saved.")
    if is_replaced {
      write_file(home_record, `{"bests":{"rookie":18},"notebook":[]}`)
    }

    (code, said) = window.leave(:q)
    if is_replaced {
      expect (code, said) == (0, "") and ladder_at_next_start().contains("The Rookie Best 18")
    } else {
      expect code == 1 and said.starts_with("{unsaved_line} to {home_record}: ")
      expect read_file(home_record) == "hello\n"
    }
  })
}

// Where the program is left changes from one trouble and way out to the next, to keep this short.
test "however I leave, a game that I finished is in my record, or I'm told that it isn't"
    with scenarios {
  set_time_limit(120s)
  (way, trouble, is_mended) = (each(orderly_ways), each(Trouble.all), each(false, true))
  stage = Stage.all[(Int(way) + Int(trouble)) % Stage.all.size]
  at_home(() => {
    if trouble is not :no_folder { write_file("kept/record", "") }
    var window = Window.before_last_shot("--record kept/record")
    match trouble {
      :no_folder => {}
      :other_file => write_file("kept/record", "hello")
      :full_disk => set_disk_fault(:full)
      :failing_disk => set_disk_fault(:error)
    }

    _ = window.press(winning_game[19], if stage is :in_flight { 100ms } else { 1s })
    for keys in [" ", "\r", " {up}"].first_items(max(Int(stage) - 1, 0)) { _ = window.press(keys) }
    if is_mended {
      set_disk_fault(:ok)
      write_file("kept/record", "")
    }

    before = read_file("kept/record")
    (code, said) = window.leave(way)
    if is_mended {
      expect (code, said) == (way.exit_code, "")
      expect holds_winning_game("kept/record")
    } else {
      expect code == if way is :q { 1 } else { way.exit_code }
      expect said.starts_with("{unsaved_line} to kept/record: ") and said.count("keeper:") == 1
      expect read_file("kept/record") == before
    }
  })
}

test "no signal cuts a slow save short, be it the game's own or the last try" with scenarios {
  set_time_limit(120s)
  (way, is_last_try) = (each(WayOut.hangup, WayOut.sigterm), each(false, true))
  at_home(() => {
    var window = Window.before_last_shot("--record kept/record")
    if is_last_try { _ = window.press(winning_game[19]) }
    write_file("kept/other", "")
    set_disk_fault(:slow(8s))
    _ = window.press(if is_last_try { WayOut.q.key } else { winning_game[19] })
    expect window.leave(way, patience: 1m).1 == "" and holds_winning_game("kept/record")
  })
}

test "with nothing unsaved, leaving writes nothing" with scenarios {
  way = each(orderly_ways)
  at_home(() => {
    var window = Window.before_last_shot()
    _ = window.press(winning_game[19])
    scenarios.remove_file(home_record)
    expect window.leave(way) == (way.exit_code, "") and read_file(home_record) is none
  })
}

test "a Space during a slow save doesn't skip the last result, and Q still leaves the game saved"
    with scenarios {
  set_time_limit(120s)
  (keys, pause, result, goals) =
    each((winning_game[19], 200ms, "GOAL!", 16), ("{up} ", 1050ms, "LANDED WITH THE BALL!", 15))

  quits_at_once = each(false, true)
  at_home(() => {
    var window = Window.before_last_shot()
    set_disk_fault(:slow(500ms))  // A save has two syncs.
    _ = window.press(keys, pause)
    if not quits_at_once {
      expect window.press(" ", 1s).contains(result) and window.press("", 5s).contains(result)
      expect window.press(" ").contains("You scored {goals} of 20.")
    }

    expect window.leave(:q) == (0, "")
    expect ladder_at_next_start().contains("The Rookie Best {goals}")
  })
}

test "however long its save takes, and whether or not it works, no early Space skips a result"
    with scenarios {
  set_time_limit(120s)
  (keys, until_end, result) = each(
    (winning_game[19], 0s, "GOAL!"),
    ("{up} ", 925ms, "LANDED WITH THE BALL!"),
    (four_steps, 0s, "TOO MANY STEPS!"),
  )

  (saving_time, works) = (each(200ms, 900ms, 1m), each(true, false))
  at_home(() => {
    var window = Window.before_last_shot()

    // The save's first sync takes all of the time, and its second decides whether it works. Space
    // is pressed again and again, until just short of 900 ms after that.
    set_disk_fault(:slow(saving_time))
    _ = window.press(keys, until_end)
    window.mash_space(saving_time / 2)
    set_disk_fault(if works { :ok } else { :error })
    window.mash_space(saving_time / 2)
    window.mash_space(880ms)
    expect window.press("", 50ms).contains(result) and window.press("").contains("Space go on")

    report = window.press(" ")
    expect report.contains("FULL TIME") and report.contains("couldn't be saved") == not works
  })
}
