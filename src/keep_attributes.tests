import codec
import ./keep_files

test "an earlier version's attribute and file say the same keep" {
  value = codec.from_hex("2f244c527a5f63667d6406000040c7a119010000e940980000000000ddb7fbf3d789f818")
    else panic("it's hex")
  name = ".janitor-keep.1799339611742074.1209600000000.1380721711.9978089.1799339611738847197"
  keep = decode(value) else panic("it's a keep")
  expect keep.time == 14 * 24h and keep_files.parse(name) == keep
  expect encode(keep) == value and keep_files.name_of(keep) == name
}
