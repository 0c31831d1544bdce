import settings { SizeBase }

test "sizes are shown in binary units" {
  expect for_bytes(1023) == "1023 B"
  expect for_bytes(1024) == "1.0 KiB"
  expect for_bytes(1025) == "1.1 KiB"
  expect for_bytes(512 << 20) == "512.0 MiB"
  expect for_bytes(Int.max_value()) == "8589934592.0 GiB"
}

test "a size that's shown is enough when it's given as the limit" (bytes: Size) {
  expect SizeBase.binary.parse_size(for_bytes(bytes)) is some(limit) and limit >= bytes
}
