import ./reader { Reading, all_spots }

// The proofs take `face` on trust, so this tries it at every time of day.
test "a working sign shows each time in the reader's own digits" {
  set_time_limit(120s)
  for time in 0..clock.minutes_per_day {
    drawn = reader.read_faces(draw_sign(0, clock.face(time)).text())[0]
    reading = Reading { hour: time / 60, minute: time % 60 }
    for spot in all_spots() {
      expect (drawn.paints[spot] == "glowing") == reading.lights(spot)
    }
  }
}

// The key gives its answer through `format`, which has no claim.
test "each time is written as the reader would write it" {
  for time in 0..clock.minutes_per_day {
    expect clock.format(time) == Reading { hour: time / 60, minute: time % 60 }.text()
  }
}
