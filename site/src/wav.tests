import codec

test "the bytes are those that Python's wave module writes" {
  expect codec.hex(encode(Recording { left: [1, -16_384], right: [-2, 16_384] }))
    == "524946462c00000057415645666d7420100000000100020044ac000010b1020004001000"
      + "64617461080000000100feff00c00040"
}
