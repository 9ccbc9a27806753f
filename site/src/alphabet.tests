// These code points are the ones that Perl's Encode::GSM0338 writes as one code, and as two.
const one_code = [
  (0x0a, 0x0a), (0x0d, 0x0d), (0x20, 0x5a), (0x5f, 0x5f), (0x61, 0x7a), (0xa1, 0xa1), (0xa3, 0xa5),
  (0xa7, 0xa7), (0xbf, 0xbf), (0xc4, 0xc7), (0xc9, 0xc9), (0xd1, 0xd1), (0xd6, 0xd6), (0xd8, 0xd8),
  (0xdc, 0xdc), (0xdf, 0xe0), (0xe4, 0xe6), (0xe8, 0xe9), (0xec, 0xec), (0xf1, 0xf2), (0xf6, 0xf6),
  (0xf8, 0xf9), (0xfc, 0xfc), (0x393, 0x394), (0x398, 0x398), (0x39b, 0x39b), (0x39e, 0x39e),
  (0x3a0, 0x3a0), (0x3a3, 0x3a3), (0x3a6, 0x3a6), (0x3a8, 0x3a9),
]

const two_codes = [0x0c, 0x5b, 0x5c, 0x5d, 0x5e, 0x7b, 0x7c, 0x7d, 0x7e, 0x20ac]

test "the alphabet is the same as another implementation's" {
  for code in 0..0x11_0000 {
    char = Char.of(u32(code)) else continue
    expect (class_of(char) == :plain) == one_code.any(((low, high)) => low <= code <= high)
    expect (class_of(char) == :extended) == two_codes.has(code)
  }
}

// Portuguese gets only a few of its accents for free.
expect "éàÉÇü".char_list().all(char => not is_costly(char))
expect "ãõáíóúâêôçÀºª".char_list().all(is_costly)
