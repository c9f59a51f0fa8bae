test "what hasn't been released is still there, with room to spare" (steps: List<(List<u8>, u8)>) {
  var buffer = Buffer.new(), input = List<u8>(), released = 0
  for (chunk, release) in steps {
    released = min(released + release % 16, input.size)
    buffer.release(released)
    buffer.add(chunk)
    input.extend(chunk)
    expect buffer.end == input.size
    expect buffer.bytes(released, input.size) == input[released..]
    expect buffer.bytes_and_spare(input.size).size >= spare_size
  }
}
