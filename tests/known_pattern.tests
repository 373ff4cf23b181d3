// Writing the known pattern over its later copies. hosts/c/tests/ has that at full size.

import ../demod/filter { Sample }
import ../demod/satellite { Pass, random_bits }
import ../demod/settings { Settings }
import ./helpers {
  drop, frame_length, opening, pass_of, plant, receive, sample_of, steady_pass, stream, turn,
  with_frames,
}

// Receives with the known pattern and without. The reports have to be the same, and so do the bits,
// but for the pattern's places. Returns a letter for each set of those that's begun: k if it's the
// pattern at full confidence, 0 if it's all zero, and p if it's partly each.
fn known_places(samples: [Sample], settings: Settings, capacity: Size = 20_000) -> Text {
  plain = receive(samples, settings, capacity)
  known = receive(samples, Settings { ..settings, known_pattern: true }, capacity)
  expect known.report == plain.report

  var letters = "", next = 0
  for frame in plain.soft.chunks(settings.frame_length) {
    got = known.soft[next..][..frame.size]
    next += frame.size
    payload_end = min(settings.frame_length - opening.size, frame.size)
    expect got[..payload_end] == frame[..payload_end]

    places = frame[payload_end..]
    for at, bit in places {
      expect got[payload_end + at] == if bit == 0 { 0 } else { 254 * Int(opening[at]) - 127 }
    }

    zeros = places.count(bit => bit == 0)
    if places.is_empty() { break }
    letters.push(if zeros == 0 { 'k' } else if zeros == places.size { '0' } else { 'p' })
  }

  letters
}

test "the known pattern is written by place, whatever was sent there or elsewhere" {
  pass = Pass { ..pass_of(each(1, 2)), snr_db: 8.0 }
  var sent = stream(5)
  plant(edit sent, frame_length + 400)
  for at, bit in random_bits(64, 1) { sent[3 * frame_length + at] = bit }
  samples = pass.record(sent)
  expect receive(samples, with_frames(pass)).counted() == [0, 1, 2, 4]
  expect known_places(samples, with_frames(pass)) == "kkkk"
  expect known_places(samples, with_frames(pass, 1000)) == "kkkkk"
}

test "a buffer or a recording that ends in the pattern's places gets its first bits" {
  pass = Pass { ..pass_of(2), snr_db: 10.0 }
  (size, letters) = each((960, ""), (962, "k"), (1022, "k"), (1024, "k"), (1986, "kk"))
  sent = stream(3)
  expect known_places(pass.record(sent), with_frames(pass), size) == letters
  expect known_places(pass.record(sent[..opening.size + size]), with_frames(pass)) == letters
}

test "the known pattern isn't written in a fade, or in the noise after a pass" {
  pass = Pass { ..pass_of(2), tail: 600.5, fades: [(1000, 1080), (1552, 1620)] }
  expect known_places(pass.record(stream(5)), with_frames(pass)) == "k0pk00"
}

test "the known pattern isn't written over bits that a copy shows to be shifted or turned" {
  pass = steady_pass(each(1, 2))
  var samples = pass.record(stream(7))
  turn(edit samples[sample_of(pass, 4500)..], 0.5)
  drop(edit samples, pass, 1300, 4)
  expect receive(samples, with_frames(pass)).counted() == [0, 1, 2, 3, 4, 5, 6]
  expect known_places(samples, with_frames(pass)) == "k0kk0k"
}

test "the known pattern does nothing without frames, or with one that's longer than the recording" {
  pass = Pass { ..pass_of(2), snr_db: 8.0 }
  samples = pass.record(stream(3))
  settings = with_frames(pass, each(0, 4096, Int.max_value() - 1))
  expect receive(samples, Settings { ..settings, known_pattern: true })
    == receive(samples, settings)
}
