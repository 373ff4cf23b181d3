import ./satellite { Pass, random_bits }

test "with the true timing and carrier, the filter gives the symbols that were sent" {
  pass = Pass {
    samples_per_symbol: each(2.0, 3.37, 70.0),
    rolloff: each(0.25, 1.0),
    frequency: -0.21,
    snr_db: 200.0,
    tail: 12.0,
  }

  bits = random_bits(100, 1)
  strobes = Strobes { first: pass.delay, spacing: 1.0, phase: pass.phase, frequency: -0.21 }
  symbols = Filter.new(pass.samples_per_symbol, pass.rolloff).read(pass.record(bits), strobes, 50)

  for index, symbol in symbols {
    (re, im) = pass.symbol(bits, index)
    expect (symbol - Complex { re, im }).power() < 1e-3
  }
}

test "outside the recording there's silence" {
  var scratch = Scratch {}, symbols = [complex.unit(0.1); 3]
  strobes = Strobes { first: each(-20.0, 20.0), spacing: 1.0, phase: 0.0, frequency: 0.0 }
  Filter.new(4.0, 0.5)
    .read_into([Sample { re: 1.0, im: 1.0 }; 8], strobes, edit scratch, edit symbols)
  expect symbols.all(symbol => symbol.power() == 0.0)
}

test "the pulse is smooth where its formula divides by zero" {
  time = each(0.0, 0.5, -0.5)
  expect pulse(time, 0.5).is_near(pulse(time + 1e-5, 0.5), 1e-4)
}

test "a time that's wild, or isn't a number, reads as silence" {
  first = each(1e15, -1e15, 1e300, -F64.infinity(), F64.nan())
  strobes = Strobes { first, spacing: 1.0, phase: 0.0, frequency: 0.0 }
  symbols = Filter.new(4.0, 0.5).read([Sample { re: 1.0, im: 1.0 }; 8], strobes, 3)
  expect symbols.all(symbol => symbol.power() == 0.0)
}
