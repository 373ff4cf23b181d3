// The fast Fourier transform, for sizes that are powers of two.

import ./complex { Complex }

pub type Fft { pub readonly size: Size, twiddles: List<Complex>, scratch: List<Complex> }
  claim @size.is_power_of_two() and @scratch.size == @size and 2 * @twiddles.size == @size

// Returns the smallest power of two that's no less than `count`.
pub fn size_for(count: Int) -> Size {
  require count <= 1 << 56

  claim result.is_power_of_two() and result >= max(count, 2)

  var size: Size = 2
  while size < count { size *= 2 }

  size
}

pub fn Fft.new(size: Size) -> Fft {
  require size >= 2, size.is_power_of_two()

  claim result.size == size and size <= 1 << 48  // No longer list fits in memory.

  Fft {
    size,
    twiddles: List.filled_by(size / 2, index => complex.unit(-F64(index) / F64(size))),
    scratch: List.filled(size, complex.zero),
  }
}

// Replaces `values` with their spectrum, in which bin k is k / size turns for each value.
pub fn Fft.transform(edit self, edit values: List<Complex>) {
  require values.size == @size

  claim values.size == @size and @size == old @size

  var stride = 1
  while stride < values.size {
    invariant stride.is_power_of_two() and values.size == @size and @scratch.size == @size

    butterflies(values, edit @scratch, @twiddles, stride)
    swap(edit values, edit @scratch)
    stride *= 2
  }
}

// One pass of Stockham's algorithm, which leaves the bins in order with no shuffle at the end.
simd fn butterflies(from: [Complex], edit to: [Complex], twiddles: [Complex], stride: Int) {
  require stride >= 1, to.size == from.size, 2 * twiddles.size == from.size
  proved require twiddles.size % stride == 0

  half = from.size / 2
  var start = 0
  while start < half {
    invariant start % stride == 0

    twiddle = twiddles[start]
    for index in start..start + stride {
      (low, high) = (from[index], from[index + half])
      to[start + index] = low + high
      to[start + index + stride] = (low - high) * twiddle
    }

    start += stride
  }
}
