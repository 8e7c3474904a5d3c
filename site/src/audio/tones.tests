import ./meters { loudness, record }

test "a tone waits for its turn, sounds at its pitch and ends" {
  var tone = Tone { hertz: 440.0, seconds: 1.0, loudness: 0.5, pan: 0.0, age: -1.0 }
  left = record(3, (edit block) => tone.add_to(edit block)).chunks(2).map(frame => frame[0])
  expect loudness(left[..48_000]) == 0.0 and loudness(left[97_000..]) == 0.0 and tone.is_over()

  cycles = List.filled_by(left.size - 1, i => left[i] > 0.0 and left[i + 1] <= 0.0).count(it => it)
  expect cycles == 440
}

test "a song's notes can be heard, and come one at a time" (bird: Bird, state: u32) {
  var noise = Noise { state }
  notes = song(bird, edit noise)
  expect notes.size >= 2 and notes.all(note => 200.0 < note.hertz < 8000.0 and note.seconds > 0.02)
  for i in 1..notes.size {
    expect notes[i - 1].age - notes[i].age > notes[i - 1].seconds
  }
}

test "each bird's song makes a sound that's neither faint nor harsh, and ends" {
  var noise = Noise { state: 1 }
  var notes = song(Bird.all[each(0..5)], edit noise)
  samples = record(4, (edit block) => {
    for edit note in notes { note.add_to(edit block) }
  })

  expect samples.any(sample => sample > 0.02) and samples.all(sample => sample.abs() < 0.1)
  expect notes.all(note => note.is_over())
}
