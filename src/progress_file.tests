import sim
import system { FakeDisk }
import tasks
import ./players { Plan, game_after }
import ./progress { Bests }

with Fs, Disk, FileInfo, FileControl = FakeDisk.new()

fn with_bests(bests: Bests) -> Progress { Progress { bests, notebook: [] } }

// Saved files have to go on opening, so this text mustn't change.
const sample = `{"bests":{"rookie":16,"cat":0},"notebook":[{"situation":{"approach":{"steps":["left"],"fake":"right"},"previous":{"side":"left","height":"low"}},"ending":{"side":"right","height":"high"}}]}`

test "a missing or empty file is a fresh start, and any record reads back" (progress: Progress) {
  if each(false, true) { Fs.files["record"] = [] }
  expect load("record") is none
  save("record", progress)
  expect load("record") == progress
}

test "a record in the first release's layout opens" {
  Fs.files["record"] = copy sample.bytes
  expect load("record")?.bests == Bests { rookie: 16, cat: 0 }
  expect load("record")?.notebook[0].situation.previous?.height == :low
}

test "a record is written in the first release's layout" {
  save("record", parse(sample) else panic("it isn't empty"))
  expect io.read_text("record") == sample
}

test "a file that isn't a record can't be loaded, and is never overwritten" {
  contents = each(
    "hello",
    "\n",
    "\{}",
    sample.first_bytes(60),
    "{sample}x",
    sample.replace("16", "21"),
    sample.replace("16", "-1"),
    sample.replace("cat", "dog"),
    sample.replace(`["left"]`, `["left","left","left","left"]`),
  )

  Fs.files["record"] = copy contents.bytes
  expect load("record") fails _
  expect save("record", Progress.new()) fails _
  expect io.read_text("record") == contents
}

test "whatever else a file holds, a save leaves it alone" (
  raw: List<u8>,
  other: json.Sample,
  latest: Progress,
) {
  alone = each(raw, json.encode(other.tree()).into_bytes())

  // What's drawn can be empty, or a real record, so then it's added to the end of one.
  may_be_record = alone.is_empty() or (alone.contains("bests") and alone.contains("notebook"))
  contents = if may_be_record { concat([sample, "x", alone]) } else { alone }
  Fs.files["record"] = copy contents
  expect save("record", latest) fails _
  expect io.read("record") == contents
}

test "a notebook of eight shots is a record, and one of nine isn't" {
  shot = json.encode(Progress { bests: Bests {}, notebook: game_after([Plan {}]).keeper.memory })
      .cut('[').1
      ?.trim_suffix("]}")
    else panic("it has a list")
  count = each(8, 9)
  text = "\{\"bests\":\{},\"notebook\":[{List.filled(count, "{shot}").join(",")}]}"
  expect (parse(text) catch _ { none })?.notebook.size == if count == 8 { 8 } else { none }
}

test "a save keeps the better of each best, and the later notebook" (
  first: Progress,
  second: Progress,
) {
  save("record", first)
  save("record", second)
  both = load("record") else panic("it was saved")
  expect both.notebook == second.notebook
  for (kept, one, other) in [
    (both.bests.rookie, first.bests.rookie, second.bests.rookie),
    (both.bests.cat, first.bests.cat, second.bests.cat),
    (both.bests.professor, first.bests.professor, second.bests.professor),
  ] {
    expect kept == [one, other].filter_map(best => best).max()
  }
}

test "windows that save at the same time lose no best" {
  windows = [Bests { rookie: 16 }, Bests { rookie: 14, cat: 15 }, Bests { rookie: 0, professor: 3 }]
  simulate(only: [], () => _ = tasks.map(windows, bests => save("record", with_bests(bests))))
  expect load("record")?.bests == Bests { rookie: 16, cat: 15, professor: 3 }
}

test "whatever fails during a save, the file has the old record or the new one" {
  before = with_bests(Bests { rookie: 16 })
  after = with_bests(Bests { rookie: 16, cat: 9 })
  save("record", before)
  has_worked = simulate(() => sim.with_crashes(() => {
    save("record", with_bests(Bests { cat: 9 })) catch _ { return false }
    true
  }))

  Disk.restart(Sim.below(9))
  expect load("record") == after or (not has_worked and load("record") == before)
}

test "a power cut at any point of a save leaves the old record or the new one" {
  save("record", with_bests(Bests { rookie: 14 }))
  Disk.power_loss_after = Disk.changes_tried + each(0..10)
  save("record", with_bests(Bests { rookie: 16 })) catch _ {}
  Disk.restart(each(0..10))
  expect load("record")?.bests.rookie is some(14 | 16)

  // Nothing that's left behind gets in the way of the next save.
  save("record", with_bests(Bests { rookie: 17 }))
  expect load("record")?.bests.rookie == 17
}
