expect first_four_bytes("", "a") == 0x61
expect first_four_bytes("ab", "cde") == 0x64636261
expect first_four_bytes("abcde", "f") == 0x64636261

expect common_bytes(0x64636261, 0x64636262) == 0
expect common_bytes(0x64636261, 0x64e36261) == 2
expect common_bytes(0x64636261, 0x64636261) == 4
