// A pitch's details, while they're being typed.
import ./booking
import ./entry
import ./geometry { max_side }
import ./pitch { Pitch }

pub data PitchForm {
  index: Size,
  pitch: Pitch,  // for the details that aren't typed
  name: Text,
  bookings: Text,
  length: Text,
  width: Text,
  margin: Text,
}

pub fn PitchForm.new(index: Size, pitch: Pitch) -> PitchForm {
  PitchForm {
    index,
    pitch,
    name: pitch.name,
    bookings: booking.list_text(pitch.bookings),
    length: "{pitch.length}",
    width: "{pitch.width}",
    margin: "{pitch.margin}",
  }
}

pub fn PitchForm.read(self) -> Pitch {
  Pitch {
    ..@pitch,
    name: entry.name(@name),
    bookings: booking.parse_list(@bookings) catch mistake {
      fail entry.Invalid { message: mistake.message() }
    },
    length: entry.side(@length, "length"),
    width: entry.side(@width, "width"),
    margin: entry.whole_number(@margin, "margin", 0, max_side),
  }
}
