// Keeps the mill's records in one JSON file.
import io
import json
import ./mill { Mill }

pub data Damaged { reason: Text }

// `answer` is what the change returned.
pub data Saved<T> { answer: T, created_file: Bool }

fn decode(saved: [u8]) -> Mill {
  json.decode_saved<Mill>(saved) catch e { fail Damaged { reason: "{e}" } }
}

// A missing file is a failure, since an empty report from the wrong folder would look like good
// news.
pub fn load(file: Path) -> Mill { decode(io.read(file)) }

// Saves all of a change, or none of it if it fails. Other runs wait their turn, so two of them
// never see the same roll as free.
pub fn change<T: Owned, E>(file: Path, apply: readonly fn(edit Mill) -> T fails E) -> Saved<T> {
  claim never uses files except [io.update]
  claim io.update.calls.size <= 1

  var done: Saved<T>? = none
  io.update(file, contents => {
    var mill = if contents is some(saved) { decode(saved) } else { Mill.new() }
    done = Saved { answer: apply(edit mill), created_file: contents is none }
    json.encode(mill).into_bytes()
  })

  done.take() else panic("an update that succeeds has called its function")
}
