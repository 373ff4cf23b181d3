// Passes whose pattern comes again in every frame. hosts/c/tests/ has them at full size.

import math { tau }
import ../burst { Report }
import ../demod/filter { Sample }
import ../demod/output { Gap }
import ../demod/satellite { Pass, random_bits }
import ../demod/settings { Settings }
import ./helpers {
  Received, drop, frame_length, opening, pass_of, payload_size, plant, receive, sample_of,
  steady_pass, stream, turn, with_frames,
}

// Returns a letter for each payload: w if it's whole, 0 if it's all zero, p if it's partly zero and
// otherwise right, and X if it has a wrong bit.
fn payloads(got: Received, sent: [u8], pattern_size: Size = opening.size) -> Text {
  var letters = ""
  for start in 0..min(sent.size, got.soft.size) by frame_length {
    bits = List.filled_by(min(frame_length - pattern_size, got.soft.size - start), at => start + at)
    zeros = bits.count(bit => got.soft[bit] == 0)
    is_wrong = bits.any(bit => {
      got.soft[bit] != 0 and (got.soft[bit] > 0) != (sent[pattern_size + bit] == 1)
    })

    letters.push(
      if is_wrong { 'X' } else if zeros == 0 { 'w' } else if zeros == bits.size { '0' } else { 'p' }
    )
  }

  letters
}

test "a clean stream has the same bits with frames as without, and each copy is listed" {
  pass = pass_of(each(1, 2))
  sent = stream(5)
  samples = pass.record(sent)
  got = receive(samples, with_frames(pass))
  expect payloads(got, sent) == "wwwww" and got.counted() == [0, 1, 2, 3, 4]

  plain = receive(samples, with_frames(pass, 0))
  expect plain.soft == got.soft and plain.report == Report { ..got.report, copies: [] }

  (first, found) = (got.report.copies[0], got.report.opening)
  expect (first.score, first.start, first.shift, first.phase)
    == (found.score, found.start, found.shift, found.phase)
}

test "each copy has its true start, shift, phase and score" {
  pass = Pass { ..pass_of(each(1, 2)), drift: 1e-6, fades: [(100, 200)] }
  samples = pass.record(stream(4))
  copies = receive(samples, with_frames(pass)).report.copies
  expect copies.size == 4
  for listed in copies[1..] {
    time = F64(listed.payload_bit / pass.bits_per_symbol) / (1.0 + pass.clock_error)
    phase = pass.phase + pass.frequency * time + pass.drift * time * time / 2.0
    expect listed.start.is_near(2.0 * (pass.delay + time), 0.1)
    expect listed.shift.is_near(72_000.0 * (pass.frequency + pass.drift * time), 15.0)
    expect (listed.phase - tau * phase).cos() > 0.99

    reported = Pass {
      ..pass,
      delay: listed.start / 2.0,
      frequency: listed.shift / 72_000.0,
      fades: [],
    }

    expect listed.score.is_near(reported.score(samples, opening), 0.003)
  }
}

test "a copy is listed only if its payload begins among the written bits" {
  (capacity, count) = each((0, 0), (1, 1), (2048, 2), (2049, 3))
  pass = pass_of(2)
  samples = pass.record(stream(4))
  (all, few) = (receive(samples, with_frames(pass)), receive(samples, with_frames(pass), capacity))
  expect few.soft == all.soft[..capacity] and few.report.copies == all.report.copies[..count]
}

test "a recording that ends in a copy, or just after it, has no more bits than without frames" {
  pass = pass_of(2)
  extra = each(0, 50, 62, 64, 66)
  got = receive(pass.record(stream(3)[..2 * frame_length + extra]), with_frames(pass))
  expect got.soft.size == frame_length + payload_size + extra and got.report.gaps.is_empty()
  expect got.counted().size == if extra > 64 { 3 } else { 2 }
}

test "a copy that's damaged or lost in a short fade costs nothing in itself" {
  pass = pass_of(2, [(1500, 1600)])
  var sent = stream(6)
  for bit in 0..64 by 3 { sent[frame_length + bit] ^= 1 }
  samples = pass.record(sent)
  got = receive(samples, with_frames(pass))
  expect got.counted() == [0, 2, 4, 5] and payloads(got, sent) == "wwppww"
  expect got.soft == receive(samples, with_frames(pass, 0)).soft
}

test "a copy that shows the bits turned takes them back to the last, and sets the phase" {
  (pass, turns) = each((pass_of(1), 0.5), (pass_of(2), 0.25), (pass_of(2), 0.5), (pass_of(2), 0.75))
  sent = stream(5)
  var samples = pass.record(sent)
  turn(edit samples[sample_of(pass, 1500)..], turns)
  turn(edit samples[sample_of(pass, 3500)..], turns)
  got = receive(samples, with_frames(pass))
  expect payloads(got, sent) == "w0w0w" and got.counted() == [0, 1, 2, 3, 4]
  expect got.report.gaps == [Gap { start: 1024, end: 2048 }, Gap { start: 3072, end: 4096 }]
}

test "a frame that's longer than the recording leaves only the opening" {
  pass = pass_of(2)
  sent = stream(2)
  settings = with_frames(pass, each(4096, Int.max_value() - 1))
  got = receive(pass.record(sent), settings)
  expect payloads(got, sent) == "ww" and got.counted() == [0]
}

test "a copy that shows the bits shifted takes them back to the last, and sets their places" {
  pass = steady_pass(each(1, 2))
  sent = stream(7)
  var samples = pass.record(sent)
  drop(edit samples, pass, 4300, each(2, 200))
  drop(edit samples, pass, 1300, each(4, 500))
  got = receive(samples, with_frames(pass))
  expect payloads(got, sent) == "w0ww0ww" and got.counted() == [0, 1, 2, 3, 4, 5, 6]
  expect got.report.gaps == [Gap { start: 1024, end: 2048 }, Gap { start: 4096, end: 5120 }]
  expect got.soft.size == sent.size - opening.size
}

test "a copy that's out of place doesn't count without another one frame later" {
  pass = steady_pass(2)
  sent = stream(6)
  var samples = pass.record(sent)
  drop(edit samples, pass, 2500, 2)
  drop(edit samples, pass, 1500, 2)
  got = receive(samples, with_frames(pass))
  expect payloads(got, sent) == "w00www" and got.counted() == [0, 1, 3, 4, 5]
}

test "a late copy goes to the nearest frame, and a tie to the later" {
  pass = steady_pass(2)
  (extra, counted) = each((510, [0, 1, 2, 3]), (512, [0, 1, 3, 4]))
  got = receive(pass.record(stream(2) + random_bits(extra, 1) + stream(2)), with_frames(pass))
  expect got.counted() == counted
  expect got.report.gaps == [Gap { start: 1024, end: counted[2] * frame_length }]
}

test "copies inside payloads change nothing while the expected ones keep coming" {
  pass = pass_of(each(1, 2))
  var sent = stream(7)
  for frame in 0..7 { plant(edit sent, frame * frame_length + 400) }
  for at, bit in random_bits(64, 1) { sent[3 * frame_length + at] = bit }
  got = receive(pass.record(sent), with_frames(pass))
  expect payloads(got, sent) == "wwwwwww" and got.counted() == [0, 1, 2, 4, 5, 6]
}

test "a false opening is put right by the first true frame" {
  pass = pass_of(each(1, 2))
  var sent = stream(4)
  plant(edit sent, frame_length - each(64, 300, 800))
  got = receive(pass.record(sent[200..]), with_frames(pass))
  expect payloads(got, sent) == "0www" and got.counted() == [0, 1, 2, 3]
}

test "a wrong frame length gives the same bits as none, and lists only the opening" {
  pass = pass_of(2)
  samples = pass.record(stream(6))
  got = receive(samples, with_frames(pass, each(1000, 1022, 1026)))
  expect got.soft == receive(samples, with_frames(pass, 0)).soft
  expect got.counted() == [0]
}

test "the shortest frames are followed" {
  pass = pass_of(2)
  sent = List.filled_by(100, frame => opening + random_bits(64, frame + 100)).join([])
  got = receive(pass.record(sent), with_frames(pass, 128))
  expect got.report.copies.map(listed => listed.payload_bit) == List.filled_by(100, at => 128 * at)
  expect got.soft.map(bit => u8(Int(bit > 0))) == sent[64..] and got.report.gaps.is_empty()
}

test "a pattern that begins by repeating itself doesn't hide a shift" {
  pass = steady_pass(2)
  pattern = List.filled_by(128, at => u8(at / 2 % 2)) + opening
  sent = List.filled_by(5, frame => pattern + random_bits(frame_length - 192, frame + 100)).join([])
  var samples = pass.record(sent)
  drop(edit samples, pass, 1500, each(2, 4, 8))
  got = receive(samples, Settings { ..with_frames(pass), threshold: 0.55 }, pattern: pattern)
  expect payloads(got, sent, pattern.size) == "w0www" and got.counted() == [0, 1, 2, 3, 4]
}

// Returns a recording of `sent` that's `before`'s up to a bit, and `after`'s from there on.
fn splice(before: Pass, after: Pass, sent: [u8], bit: Int) -> List<Sample> {
  at = sample_of(before, bit)
  before.record(sent)[..at] + after.record(sent)[at..]
}

test "after a long null, the signal is taken up anywhere within the largest shift" {
  width = each(1, 2)
  pass = Pass { ..pass_of(width), frequency: -0.05, fades: [(1500 / width, 9500 / width)] }
  sent = stream(13)
  got = receive(splice(pass, Pass { ..pass, frequency: 0.054 }, sent, 5000), with_frames(pass))
  expect payloads(got, sent) == "wp00000000www" and got.counted() == [0, 1, 10, 11, 12]
  expect got.report.copies[2].shift.is_near(0.054 * 72_000.0, 100.0)
  expect got.report.gaps.size == 1 and got.soft.size == sent.size - opening.size
}

test "a lone copy after a loss doesn't count" {
  pass = Pass { ..pass_of(2), frequency: -0.05, fades: [(750, 1400), (1900, 2400)] }
  sent = stream(each(6, 7))
  got = receive(splice(pass, Pass { ..pass, frequency: 0.05 }, sent, 2000), with_frames(pass))
  if sent.size == 6 * frame_length {
    expect payloads(got, sent) == "wp0000" and got.counted() == [0, 1]
  } else {
    expect payloads(got, sent) == "wp000ww" and got.counted() == [0, 1, 5, 6]
  }
}

test "the bits from a copy cross a short fade on their way to the next" {
  pass = Pass { ..pass_of(2), frequency: -0.05, fades: [(750, 1400), (1800, 1850)] }
  sent = stream(6)
  got = receive(splice(pass, Pass { ..pass, frequency: 0.05 }, sent, 2000), with_frames(pass))
  expect payloads(got, sent) == "wp0pww" and got.counted() == [0, 1, 3, 4, 5]
}

test "samples that are dropped in a fade cost no bits outside that frame" {
  pass = pass_of(2, [(700, 900)])
  sent = stream(5)
  var samples = pass.record(sent)
  drop(edit samples, pass, 1500, each(1, 3, 101))
  got = receive(samples, with_frames(pass))
  expect payloads(got, sent) == "wpwww" and got.counted() == [0, 1, 2, 3, 4]
}

test "a carrier that's lost between two frames costs neither" {
  pass = Pass { ..pass_of(each(1, 2)), frequency: 0.05 }
  after = Pass { ..pass, frequency: -0.04, phase: each(0.0, 0.1, 0.2, 0.3) }
  sent = stream(5)
  samples = splice(pass, after, sent, 2 * frame_length)
  got = receive(samples, with_frames(pass))
  expect payloads(got, sent)[2..] == "www" and got.counted() == [0, 1, 2, 3, 4]

  plain = receive(samples, with_frames(pass, 0))
  expect got.soft[..frame_length + payload_size] == plain.soft[..frame_length + payload_size]
}

test "a later copy at another symbol rate doesn't refuse the call" {
  pass = pass_of(2, [(1024, 1200)])
  sent = stream(6)
  samples = splice(pass, Pass { ..pass, clock_error: 0.016 }, sent, 2200)
  got = receive(samples, with_frames(pass))
  expect payloads(got, sent) == "ww0000" and got.counted() == [0, 1]
}

test "bits go on from an expected copy, even if lock was lost in it" {
  // The signal blinks and its phase jumps, so late in the last copy that it clears the threshold.
  pass = Pass { ..pass_of(1), frequency: 0.05 }
  sent = stream(3)
  var samples = pass.record(sent)
  for edit sample in samples[sample_of(pass, 2 * frame_length + 20)..][..6] {
    sample = Sample { re: 0.0, im: 0.0 }
  }

  turn(edit samples[sample_of(pass, 2 * frame_length + 20)..], each(0.19, 0.2, 0.21))
  got = receive(samples, with_frames(pass))
  expect payloads(got, sent) == "www" and got.counted() == [0, 1, 2]
}

test "a carrier that jumps by a quarter of the symbol rate is taken up, though lock held" {
  pass = Pass { ..pass_of(2), frequency: -0.1 }
  sent = stream(6)
  settings = Settings { ..with_frames(pass), max_shift: 11_000.0 }
  after = Pass { ..pass, frequency: 0.15, phase: pass.phase + each(0.0, 0.25) }
  samples = splice(pass, after, sent, 1500)
  expect payloads(receive(samples, Settings { ..settings, frame_length: 0 }), sent) == "wXXXXX"

  got = receive(samples, settings)
  expect payloads(got, sent) == "w0wwww" and got.counted() == [0, 1, 2, 3, 4, 5]
}

test "snatches of signal after a fade are placed together, as they are with no later copy" {
  fades = List.filled_by(9, index => (1600 + 400 * index, 1830 + 400 * index))
  pass = Pass { samples_per_symbol: 2.0, fades: [(72, 1430)] + fades }
  sent = List.filled_by(80, frame => opening + random_bits(64, frame + 100)).join([])
  samples = pass.record(sent)

  // With a frame length of 0, each snatch would be another burst.
  plain = receive(samples, with_frames(pass, 1 << 60))
  expect plain.report.gaps.size == 10
  expect receive(samples, with_frames(pass, 128)).soft == plain.soft
}
