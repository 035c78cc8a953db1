// Helpers that the tests share.
import ./booking
import ./geometry { Metres }
import ./pitch { Pitch }

// A pitch of 37 by 27 m, with a margin of 3 m.
pub fn junior(x: Metres, y: Metres, bookings: Str = "") -> Pitch {
  Pitch { ..Pitch.new("Minis", :five_a_side), x, y, bookings: booking.parse_list(bookings) }
}
