// Passes whose pattern comes again in every frame. hosts/c/frames.c has them at full size.

import math { tau }
import ../burst { PatternCopy, Report, demodulate }
import ../demod/filter { Sample }
import ../demod/output { Gap }
import ../demod/satellite { Pass, random_bits }
import ../demod/settings { Settings }

const opening = random_bits(64, 7)
const frame_length = 1024
const payload_size = frame_length - opening.size

// Each symbol has two samples, and the first frame starts at sample 81.
fn pass_of(bits_per_symbol: Int) -> Pass {
  Pass { bits_per_symbol, samples_per_symbol: 2.0, rolloff: 0.6, snr_db: 18.0, clock_error: 1e-4 }
}

fn stream(frames: Size) -> List<u8> {
  List.filled_by(frames, frame => opening + random_bits(payload_size, 100 + frame)).join([])
}

// Returns the sample at which a bit of the stream is sent.
fn sample_of(pass: Pass, bit: Int) -> Int { 81 + 2 * bit / pass.bits_per_symbol }

fn settings_for(pass: Pass) -> Settings {
  Settings {
    sample_rate: 144_000.0,
    symbol_rate: 72_000.0,
    modulation: if pass.bits_per_symbol == 1 { :bpsk } else { :qpsk },
    rolloff: pass.rolloff,
    max_shift: 4_000.0,
    threshold: 0.75,
    frame_length,
  }
}

data Received { report: Report, soft: List<i8> }

fn receive(
  samples: [Sample],
  settings: Settings,
  capacity: Size = 20_000,
  pattern: [u8] = opening,
) -> Received {
  var soft = List.filled(capacity, i8(-128))
  report = demodulate(samples, settings, pattern, edit soft)
  expect soft[report.bit_count..].all(bit => bit == -128)
  soft.truncate(report.bit_count)
  Received { report, soft }
}

// Returns the frames whose copies are listed.
fn Received.counted(self) -> List<Int> {
  expect @report.copies.all(listed => listed.payload_bit % frame_length == 0)
  @report.copies.map(listed => listed.payload_bit / frame_length)
}

// Returns a letter for each payload: w if it's whole, 0 if it's all zero, p if it's partly zero and
// otherwise right, and X if it has a wrong bit.
fn Received.payloads(self, sent: [u8], pattern_size: Size = opening.size) -> Text {
  var letters = ""
  for start in 0..min(sent.size, @soft.size) by frame_length {
    bits = List.filled_by(min(frame_length - pattern_size, @soft.size - start), at => start + at)
    zeros = bits.count(bit => @soft[bit] == 0)
    is_wrong = bits.any(bit => {
      @soft[bit] != 0 and (@soft[bit] > 0) != (sent[pattern_size + bit] == 1)
    })

    letters.push(
      if is_wrong { 'X' } else if zeros == 0 { 'w' } else if zeros == bits.size { '0' } else { 'p' }
    )
  }

  letters
}

fn turn(edit samples: [Sample], turns: F64) {
  (cos, sin) = (F32((tau * turns).cos()), F32((tau * turns).sin()))
  for edit sample in samples {
    sample = Sample { re: sample.re * cos - sample.im * sin, im: sample.re * sin + sample.im * cos }
  }
}

test "a clean stream has the same bits with frames as without, and each copy is listed" {
  pass = pass_of(each(1, 2))
  sent = stream(5)
  samples = pass.record(sent)
  got = receive(samples, settings_for(pass))
  expect got.payloads(sent) == "wwwww" and got.counted() == [0, 1, 2, 3, 4]

  plain = receive(samples, Settings { ..settings_for(pass), frame_length: 0 })
  expect plain.soft == got.soft and plain.report == Report { ..got.report, copies: [] }

  (first, found) = (got.report.copies[0], got.report.opening)
  expect (first.score, first.start, first.shift, first.phase)
    == (found.score, found.start, found.shift, found.phase)
}

test "each copy has its true start, shift, phase and score" {
  pass = Pass { ..pass_of(each(1, 2)), drift: 1e-6, fades: [(100, 200)] }
  samples = pass.record(stream(4))
  copies = receive(samples, settings_for(pass)).report.copies
  expect copies.size == 4
  for listed in copies[1..] {
    time = F64(listed.payload_bit / pass.bits_per_symbol) / (1.0 + pass.clock_error)
    phase = pass.phase + pass.frequency * time + pass.drift * time * time / 2.0
    expect listed.start.is_near(2.0 * (pass.delay + time), 0.1)
    expect listed.shift.is_near(72_000.0 * (pass.frequency + pass.drift * time), 15.0)
    expect (listed.phase - tau * phase).cos() > 0.99

    reported = Pass {
      ..pass,
      delay: listed.start / 2.0,
      frequency: listed.shift / 72_000.0,
      fades: [],
    }

    expect listed.score.is_near(reported.score(samples, opening), 0.003)
  }
}

test "a copy is listed only if its payload begins among the written bits" {
  (capacity, count) = each((0, 0), (1, 1), (2048, 2), (2049, 3))
  pass = pass_of(2)
  samples = pass.record(stream(4))
  (all, few) =
    (receive(samples, settings_for(pass)), receive(samples, settings_for(pass), capacity))
  expect few.soft == all.soft[..capacity] and few.report.copies == all.report.copies[..count]
}

test "a recording that ends in a copy, or just after it, has no more bits than without frames" {
  pass = pass_of(2)
  extra = each(0, 50, 62, 64, 66)
  got = receive(pass.record(stream(3)[..2 * frame_length + extra]), settings_for(pass))
  expect got.soft.size == frame_length + payload_size + extra and got.report.gaps.is_empty()
  expect got.counted().size == if extra > 64 { 3 } else { 2 }
}

test "a copy that's damaged or lost in a short fade costs nothing in itself" {
  pass = Pass { ..pass_of(2), fades: [(1500, 1600)] }
  var sent = stream(6)
  for bit in 0..64 by 3 { sent[frame_length + bit] ^= 1 }
  samples = pass.record(sent)
  got = receive(samples, settings_for(pass))
  expect got.counted() == [0, 2, 4, 5] and got.payloads(sent) == "wwppww"
  expect got.soft == receive(samples, Settings { ..settings_for(pass), frame_length: 0 }).soft
}

test "a copy that shows the bits turned takes them back to the last, and sets the phase" {
  (pass, turns) = each((pass_of(1), 0.5), (pass_of(2), 0.25), (pass_of(2), 0.5), (pass_of(2), 0.75))
  sent = stream(5)
  var samples = pass.record(sent)
  turn(edit samples[sample_of(pass, 1500)..], turns)
  turn(edit samples[sample_of(pass, 3500)..], turns)
  got = receive(samples, settings_for(pass))
  expect got.payloads(sent) == "w0w0w" and got.counted() == [0, 1, 2, 3, 4]
  expect got.report.gaps == [Gap { start: 1024, end: 2048 }, Gap { start: 3072, end: 4096 }]
}

test "a frame that's longer than the recording leaves only the opening" {
  pass = pass_of(2)
  sent = stream(2)
  settings = Settings { ..settings_for(pass), frame_length: each(4096, Int.max_value() - 1) }
  got = receive(pass.record(sent), settings)
  expect got.payloads(sent) == "ww" and got.counted() == [0]
}
