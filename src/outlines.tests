expect opening_of("", "a") == 0x61
expect opening_of("ab", "cde") == 0x64636261
expect opening_of("abcde", "f") == 0x64636261
