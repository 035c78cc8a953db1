// The file that a plan is kept in.
import file_changes
import io
import ./plan { Plan }
import ./plan_json

pub type PlanFile {
  pub readonly plan: Plan?,  // what it holds, or none if it's missing or the last save failed
  contents: List<u8>?,

  // A save that failed may still have replaced the file, and mustn't be taken for someone else's.
  last_attempt: List<u8>?,
}

// The file was there when this run last read or wrote it.
pub data Missing { path: Text }

pub Missing is Shown {
  fn text(self) -> LogLine { "{@path} is missing" }
}

pub fn PlanFile.open(path: Path) -> PlanFile {
  claim never uses files except [files.read]

  // Only a PlanFile can save, and there's none for a file that couldn't be read as a plan.
  claim if succeeds {
    file_changes.snapshot never failed and plan_json.decode never failed
  }

  claim if succeeds {
    any file_changes.snapshot(_, _) returned found {
      result.contents == found.bytes and result.last_attempt == found.bytes
    }
  }

  claim if succeeds and result.contents is some(bytes) {
    any plan_json.decode(source) returned decoded { source == bytes and result.plan == decoded }
  }

  contents = file_changes.snapshot(path).bytes
  plan = if contents is some(bytes) { some(plan_json.decode(bytes)) } else { none }
  PlanFile { plan, contents, last_attempt: contents }
}

// Which layout is showing isn't a reason to save, though it's saved along with any change.
pub fn PlanFile.is_up_to_date(self, plan: Plan) -> Bool {
  @plan is some(saved) and saved.has_same_work(plan)
}

// Reads the file again, and fails unless it holds what this run last read or wrote.
pub fn PlanFile.read_unchanged(self, path: Path) -> file_changes.Snapshot {
  claim never uses files except [file_changes.snapshot]
  claim if succeeds {
    any file_changes.snapshot(used, _) returned found {
      used.bytes == path.bytes and (found.bytes == @contents or found.bytes == @last_attempt)
    }
  }

  found = file_changes.snapshot(path)
  if found.bytes == @contents or found.bytes == @last_attempt { return found }
  if found.bytes is none { fail Missing { path: path.display() } }
  fail io.error(path, :changed)
}

// Fails if someone else has changed the file, since saving would erase their work.
pub fn PlanFile.save(edit self, path: Path, plan: Plan) {
  claim never uses files except [file_changes.snapshot, file_changes.Snapshot.replace_if_unchanged]

  // It writes the whole plan, and only over what this run has read or written.
  claim before file_changes.Snapshot.replace_if_unchanged(replaced, written, bytes) {
    written.bytes == path.bytes
      and plan_json.spells(bytes, plan)
      and (replaced.bytes == old @contents or replaced.bytes == old @last_attempt)
  }

  claim @contents == old @contents
    or @contents == old @last_attempt
    or (@contents is some(bytes) and plan_json.spells(bytes, plan))
  claim @last_attempt == old @last_attempt
    or (@last_attempt is some(bytes) and plan_json.spells(bytes, plan))

  // Looking can't get in anyone's way, or be refused.
  claim if (old self).is_up_to_date(plan) {
    succeeds and file_changes.Snapshot.replace_if_unchanged never called
  }

  // A write that failed is never taken for a save.
  claim if succeeds { @plan == plan or (old self).is_up_to_date(plan) }
  claim @plan is none or @plan == old @plan or file_changes.Snapshot.replace_if_unchanged returned _
  claim if file_changes.Snapshot.replace_if_unchanged failed _ { @plan is none }

  if @is_up_to_date(plan) { return }

  found = @read_unchanged(path)
  encoded = plan_json.encode(plan).into_bytes()
  self = PlanFile { plan: none, contents: found.bytes, last_attempt: encoded }
  found.replace_if_unchanged(path, encoded)
  (@plan, @contents) = (plan, encoded)
}

// Writes a plan that couldn't be saved in `path` to a new file beside it, and returns that file.
pub fn rescue(path: Path, plan: Plan) -> Path {
  // Unlike the other ways to write, this one fails if the name is taken.
  claim never uses files except [io.save_new]

  claim before io.save_new(_, bytes) { plan_json.spells(bytes, plan) }
  claim if succeeds {
    any io.save_new(written, _) returned _ { written.bytes == result.bytes }
  }

  encoded = plan_json.encode(plan)
  var number = 0
  loop {
    number += 1
    beside: Path = "{path}.unsaved-{number}"
    io.save_new(beside, encoded) catch io.Error { reason: :exists, .. } { continue }
    return beside
  }
}
