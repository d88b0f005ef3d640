// Finds the names that a pattern can produce, without trying it on all of them.
import ./pattern { Pattern }

// Runs of this many bytes are rare enough to rule out most names, and even `*.ok` has one.
const run_size = 3

// For each run of bytes, the positions of the names that have it.
type Holders = Map<List<u8>, List<Int>>

pub type Names { pub readonly all: List<Text>, holders: Holders }
  claim every at, name in @all {
    every run: List<u8> {
      if has_run(name.bytes, run) { @holders.get(run) is some(positions) and positions.has(at) }
    }
  }

spec fn has_run(text: [u8], run: [u8]) -> Bool {
  any from in 0..text.size - run_size + 1 { text[from..from + run_size] == run }
}

pub fn Names.new(take all: List<Text>) -> Names {
  claim result.all == old all

  var holders: Holders = Map()
  for at, name in all {
    for from in 0..name.size - run_size + 1 {
      edit positions = holders.get_or_insert(name.bytes[from..from + run_size], [])
      if positions.last() != at { positions.push(at) }
    }
  }

  Names { all, holders }
}

pub fn Names.matching(self, wanted: Pattern) -> List<Text> {
  claim every name: Text {
    result.has(name) == (@all.has(name) and wanted.can_produce(name.bytes))
  }

  run = runs_in(wanted).min_by(run => @holders.get(run)?.size else 0)
    else return @all.filter(name => wanted.matches(name))
  positions = @holders.get(run) else return []
  positions.filter(at => wanted.matches(@all[at])).map(at => @all[at])
}

fn runs_in(wanted: Pattern) -> List<List<u8>> {
  claim every run in result {
    every name: Text {
      if wanted.can_produce(name.bytes) { has_run(name.bytes, run) }
    }
  }

  var runs = List<List<u8>>()
  for piece in [wanted.head] + wanted.tails {
    for from in 0..piece.size - run_size + 1 {
      run = piece.bytes[from..from + run_size]
      prove every name: Text {
        if wanted.can_produce(name.bytes) { has_run(name.bytes, run) }
      } by {
        pattern.keeps_pieces(wanted, name.bytes, piece)
        prove every at in 0..name.size + 1 {
          if appears_at(name.bytes, piece.bytes, at) {
            name.bytes[at + from..at + from + run_size] == run
          }
        }
      }

      runs.push(run)
    }
  }

  runs
}
