// Networks of comparisons that nearly always split their wires into a lower and an upper half.
//
// They came from a greedy search and simulated annealing, on inputs in random order. Each is wrong
// for under one such input in a thousand, and is about a third cheaper than sorting two halves. The
// median checks the split, so no answer depends on what's in these tables.

// A comparison leaves the lesser value on wire `low`. The flags say if it's the first or the last
// to touch each wire, so that a value takes up a register only while it's needed.
pub data Comparison {
  low: u8,
  high: u8,
  starts_low: Bool,
  starts_high: Bool,
  ends_low: Bool,
  ends_high: Bool,
}

// Each wire is written as one of these, and each comparison as two.
const digits = "0123456789ABCDEFGHIJKLMNOPQRSTUVWXYZabcdefghijklmnopqrstuvwxyz+/"

fn parse(text: Str) -> List<Comparison> {
  wires = text.bytes.filter_map(digit => digits.find(digit))
  List.filled_by(wires.size / 2, at => {
    (low, high) = (wires[2 * at], wires[2 * at + 1])
    Comparison {
      low: u8(low),
      high: u8(high),
      starts_low: not wires[..2 * at].has(low),
      starts_high: not wires[..2 * at].has(high),
      ends_low: not wires[2 * at + 2..].has(low),
      ends_high: not wires[2 * at + 2..].has(high),
    }
  })
}

pub const for_2 = parse("01")

pub const for_8 = parse("4517602334253612057467272006")

pub const for_16 = parse("""
  8901190823BC4A3A9A240229DE566C5B8B61366BF77ECE9CFD5F47146D2F789F8B4F4871311669D94D
  """)

pub const for_24 = parse("""
  01GH455H4GEF2C1C0240BL673DDF3EEGG1AKJ9JA9KKFMNLNBMKNME9L8I68367IB37D8AIK6374DL283J94LH8E
  2M0J585I56AI038DAL1ILKLCAGLN1LFLA6JG418J69GD1G48FJ931FEF1M8MEM8E3E
  """)

pub const for_32 = parse("""
  012G021G3H4I340324HI1HIGJ56KJ65K7LMN7M72LN89OP8OMO5M6O9PABQCAQ1Q1871BCCPCIRDSTRSSQ9SKSDT
  TPNTSTEUVFEVEA6AUFDUQFQNFO4AAQD33B396DD1EJ5331MBHUVL211H1AUISULSCV4CCNBNC92CFVBV04FKFMMA
  F11C1JKQKH9KAKBH8J4883CJBGBLBM9MMJB9LSAL3RRAAMARCR9R
  """)

pub const for_36 = parse("""
  012I021IL57NOPNP7O4KQR898Q9RTU6ML65ML75NBV3JJK34IK031J2473WXBW0BVX1WBLMXOVJV4OOMFGASSUAT
  9T9LWTTKA8HZFHGZH1U13GUL43HA1X3UFANLLMUQ2U2FCDEYDYCEEW3CC8DSDATSE5DE4E6W866NQW8FAQ7CYPLP
  QL6OC9RYRI1I1W1TRJR6NJARSJYVNZYZOYUNRUNQ9RONQY6URENTSQ1OFELS16LNNOF6UN5L5RG6GR6N6L6UEUER
  6R
  """)

pub const for_40 = parse("""
  0K1201K23L4MLM340314KL2MO65NN65O7PCQ8978P957NPABACBQ1AA7DEFRDFERD3HTWXGSGHSTES9SHF9OMOUV
  VXUW8V2VYZIaYIZaIWWTaXEI7I78XQIXZKHZBWPaaX0Y1HbcJdbJcdJRJUCcNbZbWb4d4B4Zdb6cCGJA456LScG9
  CDF6FZLT6LG33AH3AW3N92EGG55FD72KdM6dSV2U277A2N5NRK8ZZSWZZMKZ8NBRIUIWUK9YYA79BP6BI66F6YFN
  8YBWAN9FBALPLUFLBFALSadSRdURUWFUYUFYAY
  """)

pub const for_44 = parse("""
  012M1M023NOP3O03NP2O1NMP4Q5R45QR6STU6T46SUQS5TURNU789A798AAPBVCDBCB7VDV9EWXFEXWFOWGHYZGY
  5GHZHSCHMZFMFTIJabIaICJbJYAbAW6JcKdecdGdKeKXeSMSOeDddZWdKVV88C831V411JLfghLgLccOfhFggCYh
  VY9fYRYThU9aXffThM9EHa96L6heefE2HQHVVOHc06aNaXYX2aaQ6BbNebWXWheW2FGBAaAVYV211ACWF78GIADa
  7J7YBKegJODJJVgVEBK33Y3D7K5BYQQaKcKBBDBAAc3AFAAGQhOQYOJYCYCcJeOgDODCOcCOCeGeGO
  """)

pub const for_48 = parse("""
  3R0O1P01OP452Q230213QRPROQ6S5S468U7TTU785T5O47SU68TQ0483WA9V9WVAXYBCBX9BXW3WCYabDZDaZbcE
  decdadEeDcEZAZASQZEBA1A7C7AEJhIgghIJhYWYbhhSGHFffHFGHdfgH8IHKLMkNlMNFMklbldldW5FMXbeN33g
  FcijLjKiKaXaKMLJOaJV8V38M2LTLNNiVRJGBT4L1iTieiVeEJNJ2JNFTdH1H2LHGkGBG2kjakhdBbQjPbPaaTBf
  BcgbB9H97f17hfTf3c3FJcchcP1cJa8TX9I36JJcJG9CCFGCE3gUPg8PQg7QQP783D2F6212C2FcVhVQVa7V7CcV
  M99DDXak8aF8FCOc8c282OCO8O8X
  """)

pub const for_52 = parse("""
  012Q021Q34RS3R032R4S14QS5T6U56TU78VW7V576V628WT8T3UW9ABX9BAXCYDZCD9CBDBTYZAYZXEabcEbacFd
  GeFGGAdedbYbWbG15GHIfgHfIgAgA33QQX7HhiJKhJiKKZgZjLkljkLlLflKafaT1T2k4lefE22172YkeUGEUSQU
  MmNnMNLNmnLd6LLaDmVn4VnfFDm3me4m3c3kF0DiKcDYBDMDiTIi3i3mmTOPopOoDOPp2DD3oJO1PNeNAoAMDM1o
  VeeiRJIRI0MaNl8RJWJNNemNJm8YMLOEEa84PHOhHdH0H8P994ChpQpYkYkRRUQRKQ3pko3183E33hKn1jj44h0j
  03ajI1C119NopVTVWT9LLpL3dWdkgWNgJdJ3dphpmkNmmhNKKmN44dN44aaK3aKdajKa
  """)

pub const for_56 = parse("""
  0S1TST01UV45WXUW0U1WVXTXSV2324358cYZ7b78bc6aY62Y46Za5aaX3Z3UdeAifgdfegbe7dcg8f819h9AhiBj
  kCBkjC9BiCAkhj4B92DEFlElDF5l5WGHImGIHmDGFI7D4DJKLnJLKnJYYSnjn6InZnngMNOoNoMOLOLENHoT8LLY
  NbINI83NYNPQpqQqPpdQQKQFqfHqRrstRsrtpsMpAR1rcsEcAJ1GsoESJ01LoTSFEQRbojFq6s5bloFl6Z5h5Scb
  cZScbqUhCZ6GM5Kh536Q36KNsftstmlmWtrOOiOeaealinsiOHBrBd6BHVHWWsVtOpCVWkshUOOdCFkbpGWpOEQd
  GrrsFrNpNCGSGWEWFaakaCFcSFSapcCpRPPYHYdYDH0DD8P2KdFdFaCdCYCFFaKS2LRLFWCGNSLU8UBUQHHUWUHF
  QBGBB8E8W8N88SF88W
  """)

pub const for_60 = parse("""
  4W2U01021U3VVW1V342403UW7ZXY8aZa7856X5X7Y6YZ5848256a9ACeBdBCdebc9bAcbCce9BAdEgIJDffgDEHh
  FGFHDFGhfGEHEbghZfDXklijIiJjfjcf1cmnkmimlnIkGnJlFk5koKLpoLKp2o2FBoBXNrOstuOtsupuO7FOueWu
  WjhWqMMrMsqNqtJMsHtlldGtCtTxPQSwSTwxRvPRQvTRRlJPGTKQ8lPYGoZKpQQlY4pYYx3ZKmmw4b3q7Zmcc8KA
  I7MoMpCcCp8dLm4m5qsAKSSqhmTsAVSJnmT1TMGO7OE7PO6v6hnv6iHnHccV8icixcRgUg8URkksHsHhghNk8k4R
  LN7NJ7M4RA9LAY6RRZCRCK0KKXORLO5OawatYtnYaroaZoagqZZHfr1ZR1q8RqHkpZOpp8fs4qbZnbHnUffkApp1
  1o1U1Hpq6AApN88bNqQfOP7pPpNXXp8xxn8aUaQ8QHHpxUQ1xqqo8Z8q8HHx1HH88X
  """)

pub const for_64 = parse("""
  0W1XWX012Y3Z230213YZWYXZ456a465a7b8c784768bc5bac9def9edfAgBhAB9A94eB8eghdgfhfXCDEiCEDiFj
  GkjkDjFGCFEGikHIJlHJIlmnKomKHmJKnoInjnlo7mBlLMNpLNMpLEEW5WOqPrOPqrqMPNN3NmBmFOP6EP3XbrOI
  8P8FPOrhXrstQutusQRSvwRvRsSw2sHRSdTUVxTVUxUtxwitutAT1UowtoA0VDMx0LL7BVMjDvS771MsJDKv51OJ
  UDYv1qXvyz+/y+z/TyRTfzQ+J+l/If1IJMladfB14JZaYdGlCJkZdilgldfpVYgxdnDfGDbddfdkpkGIDe3nKbgb
  DgKY3XXeYquqqX3+6Q6SJSQyNQN2O22E1EESQUsyT171PQYsUWmyWuUllmYUiyciMllsFY1YdcIlQIKMUVJKQEUE
  SIKGS55EEGGYjzmjmWMmYmM55GGEsWjuqzqbdssqWtWp+Wl+sljlIsEs+/+c+j3+D33Yg+IgI3gmgdYdsY3V3gVg
  VsgsEgDg
  """)
