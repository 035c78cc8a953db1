// The state of the interface, and what the user can do to it. Nothing here knows about the screen
// or the disk.
import ./field { Field }
import ./viewport { Zoom }

pub data App { field: Field, zoom: Zoom = :whole_field }

pub fn App.new() -> App { App { field: Field.new(180, 120) } }
