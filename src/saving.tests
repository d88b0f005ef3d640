// These tests run the real main while the disk fails, or something else changes the catalogs.
import sim
import server/scenarios { CommandResult, main_host, read_file, run_command, write_file }
import ./commands { with_files }

const command = "-c l -f t --delete src"
const before = `{"a": "A", "old": "$t(older)", "older": ""}`
const after = `{"a": "A"}`
const catalogs: List<Text> = ["l/de.json", "l/en.json"]

fn with_catalogs(scene: fn()) {
  files = [
    ("l/de.json", before),
    ("l/en.json", before),
    ("l/fr.json", after),
    ("src/a.js", "t('a')"),
  ]
  with_files(files, scene)
}

fn are_all_new() -> Bool { catalogs.all(path => read_file(path) == after) }

fn are_all_whole() -> Bool {
  catalogs.all(path => read_file(path) == before or read_file(path) == after)
}

fn expect_next_run_to_finish() {
  outcome = run_command(command)
  expect outcome.exit_code == 0 and outcome.stderr == "" and are_all_new()
  names = main_host().edit_disk(disk => disk.files.keys()).filter(path => path.starts_with("l/"))
  expect names.sorted() == catalogs + ["l/fr.json"]
}

test "however a run ends, each catalog is old or new, and a second run finishes" with scenarios {
  set_time_limit(120s)
  with_catalogs(() => {
    outcome = simulate(except: [:power_loss], () => run_command(command))
    expect if outcome.exit_code == 0 or outcome.stdout != "" {
      are_all_new()
    } else {
      are_all_whole()
    }

    expect_next_run_to_finish()
  })
}

test "the same holds if the power fails" with scenarios {
  set_time_limit(120s)
  with_catalogs(() => {
    outcome = simulate(() => run_command(command))
    expect if outcome.exit_code == 0 or outcome.stdout != "" {
      are_all_new()
    } else {
      are_all_whole()
    }

    // The power may also fail once after a later run, and undo a rename that the first didn't sync.
    expect run_command(command).exit_code == 0 and are_all_whole()
    if not are_all_new() { expect_next_run_to_finish() }
  })
}

test "a full disk leaves each catalog alone, and each is named" with scenarios {
  stderr = """
    keysweep: l/de.json: the disk is full
    keysweep: l/en.json: the disk is full
    keysweep: the deletion isn't finished. Run it again to finish it

    """
  with_catalogs(() => {
    scenarios.set_disk_fault(:full)
    expect run_command(command) == CommandResult { exit_code: 3, stderr }
    expect catalogs.all(path => read_file(path) == before)
    scenarios.set_disk_fault(:ok)
    expect_next_run_to_finish()
  })
}

const last_operation = 80

// Edits the catalog before each of the run's file operations in turn. Returns the outcomes in their
// order, with each run of equal ones given once.
fn outcomes_of_editing(path: Str) -> List<Text> {
  edited = `{"a": "$t(old)", "old": ""}`
  var outcomes = List<Text>()
  with_catalogs(() => {
    for operation in 1..=last_operation {
      for name in catalogs { write_file(name, before) }
      write_file("l/fr.json", after)
      (outcome, some(_)) = sim.pause_at_file_operation(
        operation,
        1m,
        () => run_command(command),
        _ => write_file(path, edited),
      ) else break
      if outcome.exit_code == 3 {
        expect outcome.stdout == ""
        expect outcome.stderr.lines()[0] == "keysweep: {path}: it has changed since it was read"
      }

      states = catalogs.map(name => {
        text = read_file(name)
        if text == edited {
          "edited"
        } else if text == before {
          "old"
        } else if text == after {
          "new"
        } else {
          "damaged"
        }
      })

      outcomes.push("{outcome.exit_code}: {states.join(" ")}")
    }
  })

  outcomes.dedup()
  outcomes
}

test "a catalog that has changed is left alone, and so are those after it" with scenarios {
  set_time_limit(120s)
  expect outcomes_of_editing("l/de.json") == [
    "0: edited old",  // The edit was read, and keeps the keys.
    "3: edited old",
    "0: new new",  // No save can see an edit between its last look and its rename.
    "0: edited new",
  ]
}

test "nothing is written if any catalog has changed by the time that writing starts"
    with scenarios {
  set_time_limit(120s)
  expect outcomes_of_editing("l/fr.json") == ["0: old old", "3: old old", "0: new new"]
}

test "two runs at once do what one would" with scenarios {
  set_time_limit(120s)
  with_catalogs(() => {
    (operation, pause) = (each(1..=last_operation), each(5s, 1m))
    (first, second) = sim.pause_at_file_operation(
      operation,
      pause,
      () => run_command(command),
      _ => run_command(command),
    )
    if operation == last_operation { expect second is none }
    expect first.exit_code is 0 | 3 and second?.exit_code is none | some(0 | 3)

    // A file operation that's held up for a minute fails. Then each run may write just one file.
    if pause < 1m { expect first.exit_code == 0 or second?.exit_code == 0 }
    expect are_all_new()
  })
}
