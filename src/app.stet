// The state of the interface, and what the user can do to it. Nothing here knows about the screen
// or the disk.
import ./field { Field }
import ./plan { Plan }
import ./viewport { Zoom }

pub data App { plan: Plan, zoom: Zoom = :whole_field }

pub fn App.new() -> App { App { plan: Plan.new(Field.new(180, 120)) } }
