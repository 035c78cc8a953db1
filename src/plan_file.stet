// The file that a plan is kept in.
import file_changes
import io
import ./plan { Plan }
import ./plan_json

pub type PlanFile {
  pub readonly plan: Plan?,  // what it holds, or none if it's missing or the last save failed
  contents: List<u8>?,

  // A save that failed may still have replaced the file, and mustn't be taken for someone else's.
  last_attempt: List<u8>?,
}

pub fn PlanFile.open(path: Path) -> PlanFile {
  contents = file_changes.snapshot(path).bytes
  plan = if contents is some(bytes) { some(plan_json.decode(bytes)) } else { none }
  PlanFile { plan, contents, last_attempt: contents }
}

// Fails if someone else has changed the file, since saving would erase their work.
pub fn PlanFile.save(edit self, path: Path, plan: Plan) {
  if @plan == plan { return }

  found = file_changes.snapshot(path)
  if found.bytes != @contents and found.bytes != @last_attempt { fail io.error(path, :changed) }

  encoded = plan_json.encode(plan).into_bytes()
  self = PlanFile { plan: none, contents: found.bytes, last_attempt: encoded }
  found.replace_if_unchanged(path, encoded)
  (@plan, @contents) = (plan, encoded)
}
